// Notices for a sample edition. Everyone and everywhere in them is invented.
import ../share/wording { Section, Wording, offering_quotes }
import ./state { Contact }

pub data Sample { wording: Wording, contact: Contact }

fn sample(section: Section, sender: Text, heading: Text, text: Text, offered: [Str]) -> Sample {
  email = "{sender.lower_ascii().replace(" ", ".")}@example.com"
  Sample {
    wording: offering_quotes(section, heading, text, offered),
    contact: Contact { name: sender, phone: "01632 960 000", email },
  }
}

pub fn all() -> List<Sample> { births() + celebrations() + deaths() + remembrances() }

fn births() -> List<Sample> {
  [
    sample(
      :births,
      "Chidi Okafor",
      "OKAFOR, Adaeze Rose",
      "To Chidi and Hannah (née Whitlock), on February 22, at Wenbury Cottage Hospital, a daughter, weighing 7 lb 4 oz. A sister for Emeka, who had asked for a dog. With thanks to the midwives on the night shift.",
      [
        ", weighing 7 lb 4 oz",
        "With thanks to the midwives on the night shift.",
        ", who had asked for a dog",
      ],
    ),
    sample(
      :births,
      "Marta Lindqvist",
      "LINDQVIST, Nils and Oskar",
      "Marta and Jo are delighted, and somewhat surprised, to announce the safe arrival of twin boys on February 19, three weeks early. First grandchildren for Birgit and for Alan and Sue. All four are doing well.",
      [", three weeks early", ", and somewhat surprised,", "All four are doing well."],
    ),
    sample(
      :births,
      "Tom Ferris",
      "FERRIS, Wren",
      "Born at home on February 25, during the power cut, to Tom and Aisha. A sister for Robin and Jay.",
      [", during the power cut,"],
    ),
  ]
}

fn celebrations() -> List<Sample> {
  [
    sample(
      :engagements,
      "Helen Prowse",
      "PROWSE – NAIR",
      "The engagement is announced between Daniel, younger son of Helen and the late Michael Prowse, of Upper Tolley, and Meera, only daughter of Suresh and Latha Nair, of Wenbury. Both families are overjoyed. A summer wedding is planned.",
      ["A summer wedding is planned.", "Both families are overjoyed."],
    ),
    sample(
      :marriages,
      "Gwen Abara",
      "ABARA – COLLINS",
      "Gwen Abara and Patrick Collins were married on February 20 at St Brannock's, Little Harrow, in a gale. The bride was given away by her son, Theo. They thank everyone who came, and whoever found the veil.",
      [", in a gale", ", and whoever found the veil", "The bride was given away by her son, Theo."],
    ),
    sample(
      :anniversaries,
      "Karen Tapscott",
      "TAPSCOTT, Ron and Jean",
      "Diamond wedding. Married on March 4, 1967, at Tolley Methodist Chapel. Sixty years, and still arguing about the map. With all our love, from Karen, Stephen, Paul and the seven grandchildren.",
      [", at Tolley Methodist Chapel", "Sixty years, and still arguing about the map."],
    ),
    sample(
      :anniversaries,
      "Lucy Marchetti",
      "MARCHETTI, Nonna Pia, is 100",
      "Happy birthday on Sunday to the best cook in Wenbury, from all 31 of us. Friends are welcome at the Legion Hall from two o'clock. No presents, please, as she has nowhere to put them.",
      [", as she has nowhere to put them", ", from all 31 of us"],
    ),
  ]
}

fn deaths() -> List<Sample> {
  [
    sample(
      :deaths,
      "David Hallam",
      "HALLAM, Margaret (Peggy)",
      "Peacefully, after a short illness, on February 23, aged 91. Wife of the late Arthur, mother of David and Ruth, and grandmother of Alice, Ben, Clara and Sam. For thirty years she taught half of Wenbury to read.\nFuneral at St Brannock's on Thursday, March 11, at noon, and afterwards at the Plough. Family flowers only, please.",
      [
        ", after a short illness,",
        ", and afterwards at the Plough",
        "Family flowers only, please.",
        "For thirty years she taught half of Wenbury to read.",
      ],
    ),
    sample(
      :deaths,
      "Ewa Kowalczyk",
      "KOWALCZYK, Stanisław",
      "Suddenly, at his allotment, on February 24, aged 78. Beloved husband of Ewa, tata to Marek and Zofia, and dziadek to Lena, Kuba and Ola. He will be missed by all at the bowls club.\nRequiem Mass at Our Lady's on Wednesday, March 10, at 10.30. Donations, if desired, to the air ambulance.",
      [", if desired,", "He will be missed by all at the bowls club.", ", at his allotment,"],
    ),
    sample(
      :deaths,
      "Irene Bell",
      "BELL, Thomas",
      "On February 21, aged 66. Dearly loved by Irene. Private cremation.",
      [],
    ),
    sample(
      :deaths,
      "Farah Siddiqui",
      "SIDDIQUI, Dr Yusuf",
      "At home on February 26, surrounded by his family, aged 84. A doctor in Tolley for 41 years, he never once hurried a patient. Husband of Nasreen, father of Farah and Imran, and proud grandfather of Zain and Amira. The family will receive friends on Saturday, from three until six.",
      [
        ", surrounded by his family",
        ", from three until six",
        "A doctor in Tolley for 41 years, he never once hurried a patient.",
      ],
    ),
    sample(
      :deaths,
      "Colin Yeo",
      "YEO, Dorothy Mabel",
      "Formerly of Harrow Farm. Died at Larchfield House on February 20, in her 97th year. A much-loved aunt, great-aunt and great-great-aunt, and a fierce judge of marmalade. Our thanks to the staff for their great kindness.\nService at Wenbury Crematorium on Monday, March 8, at two. Bright colors, please.",
      [
        "Our thanks to the staff for their great kindness.",
        "Formerly of Harrow Farm.",
        ", and a fierce judge of marmalade",
      ],
    ),
  ]
}

fn remembrances() -> List<Sample> {
  [
    sample(
      :in_memoriam,
      "Sandra Quill",
      "QUILL, Jamie",
      "March 6, 2017. Ten years on, and we still lay your place at Christmas. Loved every day by Mum, Dad and Katie, and by the niece you never met, who has your laugh.",
      [", who has your laugh"],
    ),
    sample(
      :in_memoriam,
      "Bill Odell",
      "ODELL, Frances",
      "Remembering my dear wife on her birthday, and always.\nThe snowdrops came up again, Fran.\nYour Bill.",
      [", and always"],
    ),
    sample(
      :thanks,
      "Moira Penhale",
      "PENHALE, the late George",
      "Moira and family thank all who sent cards, flowers and casseroles, and all who came to say goodbye. Special thanks to the Reverend Ann Sowerby for a lovely service, and to the Tolley Silver Band. Donations raised £1,240 for the lifeboat.",
      [
        "for a lovely service",
        ", and all who came to say goodbye",
        "Donations raised £1,240 for the lifeboat.",
      ],
    ),
    sample(
      :thanks,
      "Arun Desai",
      "DESAI, Arun",
      "To the stranger who stopped on the Harrow road on February 9, and stayed until the ambulance came: I am home, and mending. Thank you.",
      [", and stayed until the ambulance came"],
    ),
  ]
}
