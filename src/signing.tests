// What holds of both explanations and incidents.
import server/scenarios
import ./bank { password_of, refusal, retiring_with_a_gap, signed_by }
import ./main { with_service }

fn commented(comment: Str, signer: Str) -> Text {
  json.object().put("comment", comment).put("password", password_of(signer)).finish()
}

test "a decision keeps its comment, and none is made once the server is retired" with scenarios {
  with_service(() => {
    bank = retiring_with_a_gap()
    urs = bank.urs.client
    expect bank.ann.report_incident().status() == 201 and bank.ann.explain().status() == 201

    lists = ["/servers/db/incidents", "/servers/db/explanations"]
    for list in lists {
      expect urs.post("{list}/1/rejection", signed_by("urs")).status() == 400
      expect urs.post("{list}/1/approval", commented(" ", "urs")).status() == 400
      expect refusal(urs.post("{list}/1/rejection", commented("No.", "ann"))) == "403 bad_password"

      approval = urs.post("{list}/1/approval", commented("Seen.", "urs"))
      expect approval.status() == 200 and approval.text_at("decision.comment") == "Seen."
      expect urs.get(list).text_at("items.0.decision.comment") == "Seen."
    }

    expect bank.statement().text_at("explanation.decision.comment") == "Seen."
    expect urs.get("/servers/db").text_at("stage") == "retired"
    for list in lists {
      for decision in ["1/approval", "1/rejection", "9/approval", "9/rejection"] {
        expect refusal(urs.post("{list}/{decision}", commented("Seen.", "urs"))) == "409 retired"
      }
    }
  })
}
