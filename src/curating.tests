import test_tabs { css }
import server/scenarios { TestClient }
import ./account { joined }
import ./main { play }
import ./people { invited }
import ./quilts

pub fn curator(name: Str) -> TestClient { invited(name, :curator).0 }

pub fn small_plan(allowance: Int = 3, time_zone: Str = "UTC") -> Plan {
  Plan { rows: 4, columns: 5, palette: [:linen, :indigo, :cherry], allowance, time_zone }
}

test "a curator starts a quilt with a size, colors, an allowance and a time zone"
    with scenarios, test_tabs {
  play(() => {
    cora = curator("Cora")
    tab = cora.open_tab("/")
    tab.click("Start a quilt")
    tab.type("Title", "Spring")
    tab.type("Rows", "6")
    tab.type("Columns", "9")
    tab.type("Patches a day", "2")
    tab.click("Cherry")
    tab.click("Sage")
    tab.type("Time zone", "new y")
    tab.click("America/New York")
    expect tab.has_text(css("figcaption"), "its 54 spaces in 6 days")
    expect tab.count(css(".sampler .patch")) == 54
    tab.click("Put it on the frame")

    [quilt] = cora.send(Server.quilts.in_progress()) else never
    expect quilt.title == "Spring" and quilt.curator == "Cora"
    expect quilt.plan == Plan {
      rows: 6,
      columns: 9,
      palette: [:linen, :indigo, :sage],
      allowance: 2,
      time_zone: "America/New_York",
    }
  })
}

test "a curator's mistakes are explained" with scenarios, test_tabs {
  play(() => {
    cora = curator("Cora")
    tab = cora.open_tab("/start")
    tab.type("Title", "Spring")
    tab.type("Rows", "17")
    tab.click("Cherry")
    tab.click("Linen")
    tab.click("Put it on the frame")
    expect tab.is_visible("Choose a number from 4 to 16.")
    expect tab.is_visible("Choose from 2 to 6 different colors.")
    expect cora.send(Server.curating.start("Mars", small_plan(time_zone: "Mars/Olympus"))) fails e
      and e.message == "Choose a time zone from the list."
    expect cora.send(Server.quilts.in_progress()).is_empty()
  })
}

test "a member can't start a quilt" with scenarios, test_tabs {
  play(() => {
    ann = joined("Ann")
    expect not ann.open_tab("/").is_visible("Start a quilt")
    expect ann.send(Server.curating.start("Mine", small_plan())) fails e and e.kind is :forbidden
  })
}
