// Scenes run the real main on a simulated network, disk and clock.
import calls { Edit }
import test_tabs { BrowserTab, css, open_tab }
import time { Date }
import server/scenarios { TestClient, becomes_true }
import ../share/hours { JobHours }
import ../share/quilt { Block, Color, Details }
import ./history
import ./quilts
import ./scenes {
  accepting, asking_to_bring, booked_ahead, described, estimate_as, finish_as, join_by_form, joined,
  log_as, march, set_week, sign_in_by_form, wait_until, working_quilter,
}
import ./studio { Settings }

// Starts the server and runs a scene. It begins on Monday 2027-03-01, just after 09:00 UTC.
pub fn play(scene: fn()) {
  settings: [Str] = [
    "ADMIN_EMAIL=quilter@example.com",
    "ADMIN_PASSWORD=a-password",
    "SMTP={scenarios.mail_relay_address("smtp")}",
    "MAIL_FROM=app@example.com",
    "SITE_URL=https://app.example",
  ]

  scenarios.run(main, settings: settings, scene)
}

// ## The example in README.md

fn add_by_form(tab: BrowserTab, name: Str, title: Str, wanted: Date) {
  join_by_form(tab, name)
  tab.click("Add a quilt")
  tab.type("Name of the quilt", title)
  tab.type("Width in inches", "60")
  tab.type("Length in inches", "80")
  tab.type("When do you need it?", "{wanted}")
  tab.click("Add this quilt")
}

fn estimate_by_form(tab: BrowserTab, title: Str, hours: Str) {
  tab.click("Workroom")
  expect becomes_true(5s, () => tab.is_visible(title))
  tab.click(title)
  tab.type("Hours it will take", hours)
  tab.click("Save estimate")
}

test "the README's example runs as it's written" with scenarios, test_tabs {
  play(() => {
    quilter = open_tab("/")
    sign_in_by_form(quilter, "quilter", "a-password")
    quilter.click("Hours")
    quilter.click("Change the usual week")
    for day in ["Mon", "Tue", "Wed", "Thu", "Fri", "Sat", "Sun"] { quilter.type(day, "4") }
    quilter.click("Save hours")

    customer = open_tab("/", browser: "private")
    add_by_form(customer, "Ann", "Rings", march(6))
    estimate_by_form(quilter, "Rings", "20")
    expect becomes_true(5s, () => customer.is_visible("Your date fits"))
    customer.click("Accept Sat, Mar 6")
    expect customer.is_visible("Promised for")

    customer.click("Sign out")
    add_by_form(customer, "Bo", "Stars", march(3))
    estimate_by_form(quilter, "Stars", "8")
    expect becomes_true(5s, () => customer.is_visible("The earliest date that fits"))
    expect customer.has_text(css(".offer"), "You asked for Wed, Mar 3, but there aren't enough")
    customer.click("Accept Mon, Mar 8")
    quilter.click("Workroom")
    expect becomes_true(5s, () => {
      quilter.texts(css("tbody tr"))
        == ["Rings Ann 20 h Fri, Mar 5 Sat, Mar 6", "Stars Bo 8 h Sun, Mar 7 Mon, Mar 8"]
    })
  })
}

// ## A busy studio

data Busy { quilter: TestClient, customer: TestClient, quilt_ids: List<Text> }

// A studio with a quilt at each stage. It's also handy for taking screenshots with `stet eval`.
fn busy_studio() -> Busy {
  (quilter, ruth, others) = (working_quilter(), joined("Ruth"), [joined("Imani"), joined("Pilar")])
  blank = quilter.send(Server.studio.settings())
  directions = "14 Mill Lane, side door. Weekdays from 9 to 5.\nCall 555-0142 first."
  _ = quilter.send(Server.studio.save(Edit.of(blank, Settings { ..blank, directions })))

  orders: [(Str, JobHours, Int)] = [
    ("Double wedding ring for Maya and Tom", 22, 17),
    ("Baby Noor's stars", 5, 4),
    ("Grandma's nine patch", 9, 10),
    ("Guild raffle quilt", 14, 31),
    ("Graduation quilt", 6.5, 40),
    ("Christmas table runner", 2, 24),
    ("Lake house log cabin", 12, 12),
    ("Memory quilt from Dad's shirts", 8, 26),
    ("Scrappy pinwheels", 8, 60),
    ("Picnic quilt", 3, 44),
  ]

  var quilt_ids = List<Text>()
  for i, (title, hours, wanted) in orders {
    customer = if i % 3 == 0 { copy ruth } else { copy others[i % 2] }
    (block, color) = (Block.all[i % 6], Color.all[(i + i / 6) % 6])
    details = Details { title, width: 60 + i * 4, length: 90, block, color, notes: "Wool batting." }
    id = customer.send(Server.quilts.add(details, march(wanted)))
    if i < 7 { estimate_as(quilter, id, hours) }
    if i < 6 { customer.send(accepting(id, march(wanted))) }
    quilt_ids.push(id)
  }

  quilt_ids.push(booked_ahead(quilter, ruth, "Anniversary sampler", 6, drop_off: 1, due: 47))
  quilt_ids.push(booked_ahead(quilter, ruth, "June wedding quilt", 18, drop_off: 80, due: 95))
  log_as(quilter, quilt_ids[0], 1, 3)
  finish_as(quilter, quilt_ids[5])
  set_week(quilter, march(8), [0, 0, 0, 0, 0, 0, 0])
  ruth.send(Server.history.write(quilt_ids[0], "The wedding is on the 20th. Can we still make it?"))
  Busy { quilter, customer: ruth, quilt_ids }
}

test "no screen is wider than a phone" with scenarios, test_tabs {
  set_time_limit(3m)
  play(() => {
    Busy { quilter, customer, quilt_ids } = busy_studio()
    eve = joined("eve")
    junk = eve.send(Server.quilts.add(described("W".repeat(80)), march(20)))
    eve.send(Server.history.write(junk, "Junk"))

    // The sampler's top is now late, and Ruth has asked for another day.
    wait_until(2, 9, 0)
    customer.send(asking_to_bring(quilt_ids[10], 24, 47))

    (quilt, late): (Text, Text) = ("/quilts/{quilt_ids[0]}", "/quilts/{quilt_ids[10]}")
    screens: [(TestClient, List<Text>)] = [
      (quilter, ["/workroom", "/quilts", quilt, late, "/hours", "/people", "/studio"]),
      (customer, ["/", "/quilts/new", quilt, late, "/quilts/{quilt_ids[6]}", "/account"]),
    ]

    for (person, addresses) in screens {
      tab = person.open_tab("/")
      tab.resize(390, 800)
      for address in addresses {
        tab.visit(address)
        expect not tab.overflows_horizontally(css("html"))
      }
    }
  })
}
