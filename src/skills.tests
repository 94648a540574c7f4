import test_tabs { css }
import server/scenarios
import server/scenarios { TestClient }
import ./account { signed_in }
import ./main { play }
import ./people { invited }
import ./roles { Role }

with scenarios

pub fn add_skill(foreman: TestClient, name: SkillName, summary: Summary = "") -> Text {
  foreman.send(Server.skills.add(SkillDetails { name, summary }))
}

test "skills are listed by name, and a name can't be used twice" with test_tabs {
  play(() => {
    tab = signed_in("foreman").open_tab("/skills")
    for name in ["Polishing", "cementing", "POLISHING "] {
      tab.type("Name", name)
      tab.click("Add skill")
    }

    expect tab.is_visible("There's already a skill with that name.")
    expect tab.texts(css("main li h2")) == ["cementing", "Polishing"]
  })
}

test "only a foreman can add a skill" {
  play(() => {
    adding = Server.skills.add(SkillDetails { name: "Polishing" })
    expect invited("ann", each(Role.apprentice, Role.veteran)).0.send(adding) fails e
      and e.kind is :forbidden
  })
}
