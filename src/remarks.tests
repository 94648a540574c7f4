import test_tabs { css }
import server/scenarios
import ./main { play }
import ./workshop

with scenarios

test "anyone in the workshop adds a remark, which stays with its question" with test_tabs {
  play(() => {
    shop = workshop.set_up()
    (id, other_id) = (
      workshop.ask(shop.ann, shop.cementing, "Bubbles?"),
      workshop.ask(shop.bo, shop.cementing, "Haze?"),
    )
    shop.otto.send(Server.remarks.add(id, "Which cement?"))
    shop.otto.send(Server.remarks.add(other_id, "Ask Greta."))
    tab = shop.ann.open_tab("/questions/{id}")
    tab.type("Your remark", "Balsam.")
    tab.click("Add remark")
    expect tab.texts(css(".remark b, .remark p")) == ["Otto", "Which cement?", "Ann", "Balsam."]
    expect tab.value("Your remark") == "" and tab.texts(css(".stage")) == ["No answer yet"]
  })
}

test "a question that doesn't exist can't be read or remarked on" with test_tabs {
  play(() => {
    shop = workshop.set_up()
    expect shop.ann.send(Server.remarks.add("0", "Hello?")) fails e and e.kind is :not_found
    expect shop.ann.open_tab("/questions/0").is_visible("There's no such question.")
  })
}
