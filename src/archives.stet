// Registering archives, and withdrawing them. Only an operator does that, so a server's
// administrator can't make up the two archives that an erasure needs.
import error
import json { Json }
import server/auth
import server/http { Request, Response, SignedIn, Staff }
import server/members
import server/saved_state
import server/verbs { Verbs }
import ./access { is_signed }
import ./machine_keys { KeyRequest }
import ./paging { Wanted }
import ./state { Archive, database, Name, State }

const max_archives_in_use = 16

pub fn add_routes(edit router: http.Router<Text>) {
  router.read("GET /archives", list)
  router.write("POST /archives", register)
  router.write("DELETE /archives/:name", withdraw)
  router.with(members.slow, group => group.write("POST /archives/:name/key", issue_key))
}

data ArchiveView is Json { name: Text, is_withdrawn: Bool, has_key: Bool }

fn view(name: Str, archive: Archive) -> ArchiveView {
  ArchiveView { name, is_withdrawn: archive.is_withdrawn, has_key: archive.key_id is not none }
}

fn list(caller: SignedIn<Text>, request: Request, wanted: Wanted) -> Response {
  database.read(request, state => {
    access.check_sees_everything(state, caller)
    paging.respond(
      state.archives.all().page(wanted.from, wanted.limit, (name, archive) => view(name, archive))
    )
  })
}

data NewArchive is Json { name: Name }

fn register(operator: Staff<Text>, request: Request, new: NewArchive) -> Response {
  database.write(request, operator, (state, tx) => {
    access.check_is_operator(state, tx)
    if state.archives.has(new.name) {
      fail error.conflict("That name has been used.", code: "taken")
    }

    if state.archives_in_use().size >= max_archives_in_use {
      fail error.conflict(
        "At most {max_archives_in_use} archives can be in use.",
        code: "too_many_archives",
      )
    }

    state.archives.insert(new.name, Archive {})
    state.record(edit tx, :registered_archive, new.name)
    http.json_of(201, view(new.name, Archive {}))
  })
}

// An archive keeps its name when it gets a new key, so it can't be counted twice.
fn issue_key(caller: SignedIn<Text>, request: Request, name: Str, sent: KeyRequest) -> Response {
  claim before saved_state.Database<State>.write(_, _, _, _) { is_signed(caller, sent.password) }

  members.confirm_password(request, caller, sent.password, database)
  token = auth.new_prefixed_token("key_")
  response = database.write(request, caller, (state, tx) => {
    access.check_is_operator(state, tx)
    check_in_use(state, name)
    key_id = machine_keys.issue(edit tx, caller, :archive, name, token)
    archive = Archive { key_id, key_issuer: tx.user_id }
    state.archives.put(name, archive)
    state.record(edit tx, :issued_archive_key, name)
    http.json_of(201, view(name, archive))
  })

  response.with_token("key", token)
}

// For an archive that has closed, lost its data or lied. Its receipts no longer count.
fn withdraw(operator: Staff<Text>, request: Request, name: Str) -> Response {
  database.write(request, operator, (state, tx) => {
    access.check_is_operator(state, tx)
    check_in_use(state, name)
    machine_keys.revoke(edit tx, :archive, name)
    state.archives.put(name, Archive { is_withdrawn: true })
    state.record(edit tx, :withdrew_archive, name)
    http.empty(204)
  })
}

fn check_in_use(state: State, name: Str) {
  if error.found(state.archives.get(name)).is_withdrawn {
    fail error.conflict("This archive has been withdrawn.", code: "withdrawn")
  }
}
