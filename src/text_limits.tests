// The limits on what people write count characters, and ö takes two bytes. The requests are written
// as JSON, since an export's own types can't hold what's refused.
import server/scenarios
import server/scenarios { Reply }
import ./main { play }
import ./people { listed }
import ./questions
import ./skills
import ./workshop
import ./workshop { Workshop }

table Field   | most: Int {
  title       | 160
  details     | 5_000
  steps       | 5_000
  remark      | 1_000
  skill_name  | 60
  person_name | 100
}

// Tries to save `text` in that field. `id` is that of Ann's question "Pitch?".
fn Field.send(self, shop: Workshop, id: Str, text: Str) -> Reply {
  match self {
    :title => shop.ann.post(
      "/_calls/questions/ask",
      """
        \{"wording": \{"skill_id": "{shop.polishing}", "title": "{text}"}}
        """,
    )
    :details => shop.ann.post(
      "/_calls/questions/ask",
      """
        \{"wording": \{"skill_id": "{shop.polishing}", "title": "Rouge?", "details": "{text}"}}
        """,
    )
    :steps => shop.greta.post(
      "/_calls/answers/give",
      """
        \{"question_id": "{id}", "seen": \{"skill_id": "{shop.polishing}", "title": "Pitch?"},
        "advice": \{"steps": "{text}"}}
        """,
    )
    :remark => shop.bo.post(
      "/_calls/remarks/add",
      """
        \{"question_id": "{id}", "text": "{text}"}
        """,
    )
    :skill_name => shop.foreman.post(
      "/_calls/skills/add",
      """
        \{"details": \{"name": "{text}"}}
        """,
    )
    :person_name => shop.foreman.post(
      "/_calls/people/rename",
      """
        \{"id": "{listed(shop.foreman, "Bo").id}", "name": \{"was": "Bo", "now": "{text}"}}
        """,
    )
  }
}

// What's saved in that field, in all the rows that `send` could have written.
fn Field.saved(self, shop: Workshop, id: Str) -> List<Text> {
  asked = shop.ann.send(Server.questions.mine()).map(it => workshop.thread(shop.ann, it.id).wording)
  match self {
    :title => asked.map(it => Text(it.title))
    :details => asked.map(it => Text(it.details))
    :steps => workshop.thread(shop.ann, id).answers.map(it => Text(it.advice.steps))
    :remark => workshop.thread(shop.ann, id).remarks.map(it => copy it.text)
    :skill_name => shop.ann.send(Server.skills.list()).map(it => Text(it.details.name))
    :person_name => [Text(listed(shop.foreman, "Bo").name)]
  }
}

test "the server saves a text that's at its limit, and refuses one more letter" with scenarios {
  play(() => {
    (shop, field) = (workshop.set_up(), each(Field.all))
    id = workshop.ask(shop.ann, shop.polishing, "Pitch?")
    (before, longest) = (field.saved(shop, id), "ö".repeat(field.most))
    expect field.send(shop, id, longest + "ö").status() == 400
    expect field.saved(shop, id) == before
    expect field.send(shop, id, longest).status() == 200
    expect field.saved(shop, id).has(longest)
  })
}
