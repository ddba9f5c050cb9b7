// A contest's names are fixed when its stations open, though an account can still be renamed.
import calls { Edit }
import test_tabs { css }
import server/scenarios { kill, start }
import ./account
import ./contests { details_of }
import ./cup { Actor }
import ./heat
import ./main { play }
import ./rows { UserName }
import ./students

with scenarios

fn rename(actor: Actor, name: UserName) {
  was = UserName.of(actor.client.send(Server.account.me()).name) else panic("it was saved as one")
  _ = actor.client.send(Server.account.rename(Edit.of(was, name)))
}

test "a winner's new name shows on their account and in a new contest, but not in the results"
    with test_tabs {
  play(() => {
    cup = heat.at_stations()
    cup.mark(cup.eve, cup.ann, cup.injection, 80)
    cup.mark(cup.eve, cup.bo, cup.injection, 90)
    rename(cup.bo, "ann")
    cup.advance()
    rename(cup.bo, "Zed")
    kill()
    start([])

    expect cup.open(cup.ann.client).texts(css(".podium .place, .podium b"))
      == ["1st", "bo", "2nd", "ann"]
    office = cup.open(cup.chief, "/standings")
    expect office.texts(css("td b")) == ["bo", "ann"]
    office.click("Download")
    expect office.downloads()[0].text().replace("\"", "").lines()[1] == "1,2,bo,0,90,86,90,86"

    expect cup.bo.client.open_tab("/account").value("Name") == "Zed"
    shield = cup.chief.send(Server.contests.start(details_of("Shield")))
    cup.bo.client.send(Server.students.enter(shield))
    expect cup.chief.send(Server.students.list(shield)).map(it => copy it.name) == ["Zed"]
  })
}
