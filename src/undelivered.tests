// What the desk says of the letter about leaving a notice out.
import test_tabs { BrowserTab, css }
import server/scenarios { kill, set_peer, start, wait }
import ../share/helpers/examples { meg, short }
import ../share/wording { Wording }
import ./account { joined, signed_in }
import ./helpers/office { Office }
import ./helpers/requests { revise_notice, send_notice }
import ./helpers/screens { open_desk }
import ./main { play, play_after }

with scenarios, test_tabs

// The three days count from the first failure, and a try at a relay that stalls is slow to fail.
const past_giving_up = 80h

type Said = told | not_sent | neither

// Reads a left-out notice's sheet, which has to agree with its mark on the desk.
fn said_of(tab: BrowserTab, heading: Str) -> Said {
  rows = tab.texts(css(".left-out li, tbody tr")).filter(row => row.contains(heading))
  expect rows.size == 1
  tab.click(heading)
  sheet = tab.texts(css("dialog")).join("")
  tab.click("Close")

  (is_told, is_not_sent) = (sheet.contains("was told"), sheet.contains("email couldn't be sent"))
  expect sheet.contains("“No room.”") and not (is_told and is_not_sent)
  expect rows[0].contains("Email not sent") == is_not_sent
  if is_told { :told } else if is_not_sent { :not_sent } else { :neither }
}

test "a letter that the relay refused is marked, through a restart and closing" {
  play(() => {
    (office, bo) = (Office(), joined("bo"))
    (anns, bos) =
      (send_notice(office.ann, office.friday, meg()), send_notice(bo, office.friday, short()))
    set_peer("smtp", :status(550))
    office.leave_out(anns)
    wait(5s)
    set_peer("smtp", :ok)
    office.leave_out(bos)
    wait(5s)

    for stage in ["at once", "after a restart", "after closing"] {
      if stage == "after a restart" {
        kill()
        start([])
      }

      if stage == "after closing" { office.close_edition() }
      tab = open_desk(office)
      expect said_of(tab, "DAY, Meg") == :not_sent and said_of(tab, "ROE, Al") == :told
    }
  })
}

test "while a letter waits for the relay, its sheet says neither thing" {
  play(() => {
    office = Office()
    set_peer("smtp", :down)
    office.leave_out(send_notice(office.ann, office.friday))
    tab = open_desk(office)
    wait(1m)
    expect said_of(tab, "DAY, Meg") == :neither

    set_peer("smtp", :ok)
    wait(5m)
    expect said_of(tab, "DAY, Meg") == :told
  })
}

test "a letter that fails for three days is marked, even if its edition has closed by then" {
  relay = each(Relay.down, :stalling)
  play(() => {
    office = Office()
    set_relay(relay)
    office.leave_out(send_notice(office.ann, office.friday))
    office.close_edition()
    wait(past_giving_up)
    expect said_of(open_desk(office), "DAY, Meg") == :not_sent
  })
}

test "a slow letter that the relay takes isn't mistaken for a newer one that it refused" {
  play(() => {
    office = Office()
    id = send_notice(office.ann, office.friday)
    set_peer("smtp", :slow(20s))
    office.leave_out(id)
    wait(5s)
    set_peer("smtp", :status(550))
    office.leave_out(id)
    wait(5m)
    expect said_of(open_desk(office), "DAY, Meg") == :not_sent
  })
}

test "nobody is said to have been told about a sample" {
  play(() => {
    office = Office().load_sample()
    office.leave_out(office.entries()[0].id)
    wait(1m)
    expect said_of(open_desk(office), "OKAFOR, Adaeze Rose") == :neither
  })
}

test "a letter that an older release gave up is marked, and one that's unaccounted for isn't" {
  play_after(:giving_up_a_letter, () => {
    tab = signed_in("admin").open_tab("/editions/friday")
    expect said_of(tab, "DAY, Meg") == :not_sent and said_of(tab, "ROE, Al") == :neither
  })
}

type Relay = working | refusing | down | stalling
type Event = left_out | placed | revised | restart | days_pass | nothing

fn set_relay(relay: Relay) {
  set_peer(
    "smtp",
    match relay {
      :working => :ok
      :refusing => :status(550)
      :down => :down
      :stalling => :stall
    },
    optional: true,
  )
}

test "whatever the relay does, the desk says just what became of a notice's latest letter" (
  steps: [(Relay, Event); 6],
) {
  set_time_limit(3m)
  play(() => {
    office = Office()
    id = send_notice(office.ann, office.friday)
    set_relay(:down)
    office.leave_out(id)
    var expected = Said.neither
    for at, (relay, event) in steps {
      set_relay(relay)
      match event {
        :left_out => office.leave_out(id)
        :placed => office.place(id, 0)
        :revised => revise_notice(office.ann, id, Wording { ..meg(), text: "{meg().text} {at}" })
        :restart => {
          kill()
          start([])
        }
        :days_pass => wait(past_giving_up)
        :nothing => {}
      }

      // That's longer than the queue's longest wait between tries.
      wait(20m)
      if event is :left_out { expected = :neither }
      if expected is :neither {
        expected = match relay {
          :working => :told
          :refusing => :not_sent
          :down | :stalling => if event is :days_pass { :not_sent } else { :neither }
        }
      }

      tab = open_desk(office)
      if office.entry(id).standing is :left_out(_) {
        expect said_of(tab, "DAY, Meg") == expected
      } else {
        expect not tab.screen().contains("Email not sent")
      }

      tab.close()
    }
  })
}
