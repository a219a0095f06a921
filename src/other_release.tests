// Gives a scene data that another release saved, which this one's rules wouldn't let it write.
import error
import tasks
import server/jobs { Queue }
import server/members
import server/private_rows { Private }
import server/rules
import server/saved_state
import server/store
import ../share/helpers/examples { offering, short }
import ../share/page_size { PageSize }
import ../share/standing { Place, Standing }
import ../share/typeset { Setting }
import ../share/wording { Passage, Wording }
import ./helpers/requests { march }
import ./letters { Letter, Letters }
import ./printed { Clipping, Page, PrintedNotice }
import ./state
import ./state { Contact, Edition, Notice, Notices, UserName }

// State's tables, with no rules.
type Tables {
  names: store.Table<Text, UserName> = store.Table(),
  editions: store.Table<Text, Edition> = store.Table(),
  notices: Notices = store.Table(),
  contacts: store.Table<Text, Private<Contact>> = store.Table(),
  proofs: store.Table<Text, Private<Page>> = store.Table(),
  clippings: store.Table<Text, Private<Clipping>> = store.Table(),
}

Tables is store.Tables

Tables is saved_state.Stored {
  keeps_members = true
  keeps_jobs = true
  fn rules(_before: Tables, _after: Tables, edit _tx: saved_state.Tx) {}
}

// Each closes the edition "friday", which has Ann's notice "anns" and then Bo's, "bos". Each leaves
// the edition "next" open.
pub type Release =
  | saving_no_proof
  | with_other_rules
  | giving_up_a_letter
  | with_first_widths
  | accepting_blanks

// Today's rules cut it to "Thanks. and all."
pub fn thanks() -> Wording {
  text = "Thanks to Prof. Day of the county hospital and all."
  exact = offering("DAY, Meg", text, ["to Prof. Day of the county hospital"])
  Wording { ..exact, offers: exact.offers.map(offer => Passage { ..offer, marked: :by_words_2 }) }
}

// Its heading can't be seen, and its one passage has no word.
fn blank() -> Wording { offering("\u{200b}", "\u{200b}\n* * *", ["* * *"]) }

pub fn run(name: Str) -> u8 {
  save_data(Release.from_name(name) else panic("there's no such release")) catch _ { return 1 }
  0
}

fn save_data(release: Release) {
  database = saved_state.Database<Tables>.new()
  with saved_state.Store = database.open(state.store_options) {
    password = members.hash_password("a-password", database)
    database.change(rules.no_caller(), (db, tx) => {
      ann = members.add_account(edit tx, "ann@example.com", password, database).id
      bo = members.add_account(edit tx, "bo@example.com", password, database).id
      size = PageSize { columns: 1, depth: 10 }
      db.editions.put("friday", Edition { date: march(5), size, closed_at: tx.now })
      db.editions.put("next", Edition { date: march(12), size })
      db.add("anns", ann, thanks(), :approved(Place { column: 0, order: [1] }, 1))
      db.add("bos", bo, short(), :approved(Place { column: 0, order: [2] }, 0))
      if release is :with_other_rules { db.print_otherwise(ann, bo) }
      if release is :accepting_blanks {
        db.add("blank", ann, blank(), :waiting, edition_id: "next")
      }

      if release is :with_first_widths { db.add_greek(ann) }
      if release is :giving_up_a_letter {
        db.add("anns", ann, thanks(), :left_out("No room."))
        db.add("bos", bo, short(), :left_out("No room."))
        add_letter(edit tx, "anns")
      }
    })

    if release is :giving_up_a_letter { give_up_letters(database) }
  }
}

// Both editions get a Greek notice. The open one's cut saved a line in the first widths.
fn Tables.add_greek(edit self, ann: Str) {
  top = Place { column: 0, order: [1] }
  @add("anns", ann, offering("DAY, Meg", "Κωνσταντινίδης", []), :approved(top, 0))
  longer = offering("DAY, Meg", "Κωνσταντινίδης, ετών ενενήντα", [", ετών ενενήντα"])
  @add("later", ann, longer, :approved(top, 1), edition_id: "next")
}

fn Tables.add(
  edit self,
  id: Text,
  sender: Str,
  wording: Wording,
  standing: Standing,
  edition_id: Text = "friday",
) {
  @notices.put(id, Private(sender, Notice { edition_id, wording, standing }))
  @contacts.put(id, Private(sender, Contact { name: "Cy", phone: "", email: "cy@example.com" }))
}

// That release knows "Prof" as a title, has a narrower column, fills it from the foot, and names
// the section above every notice.
fn Tables.print_otherwise(edit self, ann: Str, bo: Str) {
  anns = Setting { heading: ["DAY, Meg"], body: ["Thanks ", "and all."] }
  bos = Setting { heading: ["ROE, Al"], body: ["Suddenly, ", "at sea."] }
  column = [bos, anns].map(setting => {
    PrintedNotice { divider: :section_head, section: :deaths, setting, is_unapproved: false }
  })

  @proofs.put("friday", Private("", Page { columns: [column] }))
  @clippings.put("anns", Private(ann, Clipping { setting: anns }))
  @clippings.put("bos", Private(bo, Clipping { setting: bos }))
}

fn add_letter(edit tx: saved_state.Tx, notice_id: Text) {
  Letters {}.add(edit tx, notice_id, Letter { to: "", subject: "", text: "", notice_id })
}

// Older releases had the queue give a letter up.
fn give_up_letters(other: saved_state.Database<Tables>) {
  _ = tasks.within(5s, () => {
    Letters {}.run_calls(other, :one_peer, _ => fail jobs.give_up(error.other("refused")))
  })
}
