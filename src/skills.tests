import test_tabs { css }
import server/scenarios
import server/scenarios { TestClient }
import ./account { signed_in }
import ./careers { set_career }
import ./main { play }
import ./people { invited }
import ./roles { Role }

with scenarios

pub fn add_skill(foreman: TestClient, name: SkillName, summary: Summary = "") -> Text {
  foreman.send(Server.skills.add(SkillDetails { name, summary }))
}

test "skills are listed by name, and a name can't be used twice" with test_tabs {
  play(() => {
    tab = signed_in("foreman").open_tab("/skills")
    for name in ["Polishing", "cementing", "POLISHING "] {
      tab.click("New skill")
      tab.type("Name", name)
      tab.click("Add skill")
    }

    expect tab.is_visible("There's already a skill with that name.")
    expect tab.texts(css(".skill > header h2")) == ["cementing", "Polishing"]
  })
}

test "only a foreman can add a skill" {
  play(() => {
    adding = Server.skills.add(SkillDetails { name: "Polishing" })
    expect invited("ann", each(Role.apprentice, Role.veteran)).0.send(adding) fails e
      and e.kind is :forbidden
  })
}

test "each skill shows who is left to answer, and for how long" with test_tabs {
  play(() => {
    (foreman, (ann, _)) = (signed_in("foreman"), invited("Ann"))
    for name in ["Greta", "Otto", "Karl", "Yusuf"] { _ = invited(name, :veteran) }
    [cementing, _, etching, polishing] = ["Cementing", "Coating", "Etching", "Polishing"].map(
      name => add_skill(foreman, name)
    ) else never
    set_career(foreman, "Greta", [polishing, cementing], "2027-06-30")
    set_career(foreman, "Otto", [polishing], "2027-03-01")
    set_career(foreman, "Karl", [polishing, etching], "2027-02-28")
    set_career(foreman, "Yusuf", [cementing])

    tab = ann.open_tab("/skills")
    expect tab.texts(css(".deadline")) == ["No deadline", "Stranded", "Stranded", "3 months left"]
    expect tab.texts(css(".holders small"))
      == ["until Jun 30, 2027", "no plan to leave", "until Mar 1, 2027", "until Jun 30, 2027"]
    expect tab.is_visible("Nobody in the workshop has this skill.")
    expect tab.is_visible("The last person with this skill left on Feb 28, 2027.")
    expect not tab.is_visible("New skill") and not tab.is_visible("Edit Coating")
  })
}

test "a foreman renames a skill, and removes it" with test_tabs {
  play(() => {
    foreman = signed_in("foreman")
    _ = add_skill(foreman, "Polshing")
    tab = foreman.open_tab("/skills")
    tab.click("Edit Polshing")
    tab.type("Name", "Polishing")
    tab.click("Save")
    tab.click("Edit Polishing")
    tab.click("Remove skill")
    expect tab.has_text(css("main"), "No skills are listed yet.")
  })
}
