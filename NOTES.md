# Notes

## Open questions about the spec

- **What is a record that one archive has, and its server no longer does?** It's counted as pending,
  since a copy exists and a second archive may still get it. At retirement it's a gap.
- **What does "signed" mean?** The administrator who writes an explanation and the auditor who
  approves it each enter their password again, and the service keeps who signed what, and when.
  It isn't a qualified electronic signature, and can't be checked outside the service.
- **Is a former administrator "responsible"?** Yes: nobody who was ever a server's administrator can
  approve its explanation, even after becoming an auditor.
- **What makes archives "separate", and people different?** That the operator registered them
  separately. The service can't tell if two archives share a disk, or one person has two accounts.

## Rules that must always hold

1. A server is told to erase a record only after two separate archives have confirmed it.
2. Every known record is counted exactly once: as archived, pending or lost.
3. A record that was once known is never forgotten, whatever a server or an archive says later.
4. A server is retired only when every record is archived, or is in a gap that an approved
   explanation covers.
5. Nobody who is or was responsible for a server approves the explanation for its gaps.
6. A server speaks only for itself, and an archive confirms only for itself.
7. What was signed, and a custody statement that was issued, never change.
