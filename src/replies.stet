// The follow-up form, on which a decoy says whether a team counted them.
import calls { Edit }
import server/backend { Tx, User }
import ./rows { Answer, Note, Reply }
import ./state { State }

// What the form holds. `answer` is none until the decoy has given one.
pub data Response { answer: Answer?, note: Note = "" }

pub fn Response.new(reply: Reply?) -> Response {
  Response { answer: reply?.answer, note: reply?.note else "" }
}

export mutation send(
  user: User,
  edit db: State,
  edit tx: Tx,
  count_id: Text,
  change: Edit<Response>,
) -> Response {
  decoy = db.own_decoy_to_change(user, count_id, :answer)
  response = change.over(Response(decoy.reply))
  answer = response.answer else fail calls.invalid("Choose one of the answers.", field: "answer")
  db.put_reply(count_id, user.id, Reply { answer, note: response.note, sent_at: tx.now })
  response
}
