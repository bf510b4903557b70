// Short letters among long personal mail.
import system { FakeDisk, FakeEnv, FakeStdout }
import ../main { report_on }
import ./helpers { changed, entry, heading, one_each }

with Env = FakeEnv.new(), Stdout, Console = FakeStdout.new(), Fs, Disk = FakeDisk.new()

const drilling = "Please vote no on the Coastal Drilling Act."
const thanks = "Thank you for your time and attention."

const fisherman: List<Text> = [
  "My father fished these waters for forty years and lost his boat after the last spill.",
  "We never saw a cent of the settlement and I want to know why.",
]

const personal_letters: List<List<Text>> = [
  [
    "My mother has waited eleven months for her disability hearing and nobody at the agency "
      + "answers our calls.",
    "She can no longer climb stairs or cook for herself, so I left my job to care for her.",
  ],
  [
    "The bridge on our county road has been closed since spring, which adds an hour to every "
      + "school bus trip.",
    "Farmers here cannot get their grain to market without a long detour.",
  ],
  [
    "I run a small bakery with six workers and our electric bill has doubled in just two years.",
    "Is there any loan program that could pay for newer ovens?",
  ],
  [
    "Our scout troop will travel to Washington during the second week of April for a history "
      + "project.",
    "Could somebody on staff show twelve children around the Capitol one morning while we are "
      + "there?",
  ],
  [
    "A letter from the tax office says that I owe money for a year when I earned nothing at all.",
    "Three visits and two appeals have changed nothing so far.",
  ],
  [
    "Mail now reaches this valley only twice a week, and heart medicine often arrives several "
      + "days late.",
    "Older neighbors without cars have no other way of getting their prescriptions filled.",
  ],
  [
    "My grandfather turns one hundred in June after serving as a medic in two wars overseas.",
    "A flag flown in his honor would mean more than any present.",
  ],
]

fn courteous(body: [Text]) -> List<Text> {
  var lines: List<Text> = ["Dear Senator,"]
  lines.extend(body)
  lines + [thanks, "Sincerely,"]
}

// Returns the report on these bodies and then the personal letters, all with the same courtesies.
fn among_personal_letters(bodies: [List<Text>]) -> Text {
  report_on(one_each((bodies + personal_letters).map(body => courteous(body).join("\n\n"))))
}

test "a long message joins a short campaign only if it has all of the letter" {
  week = "Please vote no on the Coastal Drilling Act this week."
  month = week.replace("week", "month")
  motel = "Our motel stood empty for two whole summers while tar kept washing up along the beach."
  bodies: List<Text> = [week, week, week, month, "{week} {fisherman[0]}", "{month} {motel}"]
  entries = [
    entry(1, 6, [month, motel]),
    heading(2, "Eve", [5]) + "  Added:    {fisherman[0]}\n",
    heading(3, "Dee", [4]) + changed(month, week.replace("week", "[-week-][+month+]")),
  ]
  expect report_on(one_each(bodies)) == """
    Mailbox: 6 messages from 6 senders
    Campaigns: 1
    In no campaign: 1 message from 1 sender
    Reading queue: 3 entries

    CAMPAIGN 1: 5 messages from 5 senders
      | {week}

    READING QUEUE, most personal first
    {entries.join("")}
    """
}

test "courtesies in personal letters don't swell a short campaign" {
  var expected = """
    Mailbox: 11 messages from 11 senders
    Campaigns: 1
    In no campaign: 7 messages from 7 senders
    Reading queue: 8 entries

    CAMPAIGN 1: 4 messages from 4 senders
      | {courteous([drilling]).join("\n  | ")}

    READING QUEUE, most personal first

    """
  for at, number in [5, 8, 6, 10, 7, 4, 9, 11] {
    expected.add(
      if number == 4 {
        heading(at + 1, "Dee", [4]) + fisherman.map(text => "  Added:    {text}\n").join("")
      } else {
        entry(at + 1, number, courteous(personal_letters[number - 5]))
      }
    )
  }

  letter: List<Text> = [drilling]
  expect among_personal_letters([letter, letter, letter, letter + fisherman]) == expected
}

test "courtesies in personal letters don't erase a shorter campaign" {
  letter: List<Text> = ["Please oppose the drilling bill."]
  var expected = """
    Mailbox: 10 messages from 10 senders
    Campaigns: 1
    In no campaign: 7 messages from 7 senders
    Reading queue: 7 entries

    CAMPAIGN 1: 3 messages from 3 senders
      | {courteous(letter).join("\n  | ")}

    READING QUEUE, most personal first

    """
  for at, number in [4, 7, 5, 9, 6, 8, 10] {
    expected.add(entry(at + 1, number, courteous(personal_letters[number - 4])))
  }

  expect among_personal_letters([letter, letter, letter]) == expected
}
