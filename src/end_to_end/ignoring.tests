// Banners and footers that --ignore names.
import system { FakeDisk, FakeEnv, FakeStdout }
import ../main { ignoring, report_on }
import ../samples { caution, footer, guns, no_links, postal }
import ./helpers { entry, one_each }

with Env = FakeEnv.new(), Stdout, Console = FakeStdout.new(), Fs, Disk = FakeDisk.new()

const banner = "{caution} {no_links}"

const three_in_no_campaign = """
  Mailbox: 3 messages from 3 senders
  Campaigns: 0
  In no campaign: 3 messages from 3 senders
  Reading queue: 3 entries

  READING QUEUE, most personal first

  """

const gun_campaign = """
  CAMPAIGN 1: 3 messages from 3 senders
    | {guns}

  """

test "a named banner doesn't merge two campaigns" {
  letters: List<Text> = [guns, guns, guns, guns, postal, postal, postal]
  expect report_on(one_each(letters.map(letter => "{banner}\n\n{letter}")), ignoring("{banner}\n"))
    == """
      Mailbox: 7 messages from 7 senders
      Campaigns: 2
      In no campaign: 0 messages from 0 senders
      Reading queue: 0 entries

      CAMPAIGN 1: 4 messages from 4 senders
        | {caution}
        | {no_links}
        | {guns}

      CAMPAIGN 2: 3 messages from 3 senders
        | {caution}
        | {no_links}
        | {postal}

      """
}

test "a named banner doesn't make a campaign of personal letters" {
  pleas: List<Text> = [
    "Where is my passport?",
    "The clinic that treats my father will close soon.",
    "Nobody at the tax office answers.",
  ]
  expect report_on(one_each(pleas.map(plea => "{banner}\n\n{plea}")), ignoring("{banner}\n"))
    == three_in_no_campaign
      + entry(1, 2, [caution, no_links, pleas[1]])
      + entry(2, 3, [caution, no_links, pleas[2]])
      + entry(3, 1, [caution, no_links, pleas[0]])
}

test "a named footer doesn't hide a campaign" {
  letters: List<Text> = [
    guns,
    guns,
    guns,
    "My passport has been stuck in the mail since last March and nobody at the agency can tell me "
      + "where it went.",
    "The clinic that treats my father is going to close soon and we do not know where else he can "
      + "get his dialysis done each week.",
    "Nobody at the tax office will answer any of my calls although they have held our refund for "
      + "fourteen months without giving a reason.",
    "Our well water turned brown after the quarry began blasting in June and the county man who "
      + "took a sample never came back.",
    "My husband served two tours overseas but his benefits stopped in October so the bank will "
      + "take our home next month.",
    "I would like to bring my fourth grade class to see the Capitol during their spring trip if "
      + "someone could show us around.",
    "The bridge on Route Nine has been shut for two years now and school buses must drive an extra "
      + "hour every single morning because of it, rain or shine.",
  ]
  var expected = """
    Mailbox: 10 messages from 10 senders
    Campaigns: 1
    In no campaign: 7 messages from 7 senders
    Reading queue: 7 entries

    CAMPAIGN 1: 3 messages from 3 senders
      | {guns}
      | {footer}

    READING QUEUE, most personal first

    """
  for at, number in [10, 5, 6, 7, 9, 4, 8] {
    expected.add(entry(at + 1, number, [letters[number - 1], footer]))
  }

  expect report_on(one_each(letters.map(letter => "{letter}\n\n{footer}")), ignoring("{footer}\n"))
    == expected
}

test "a message that has only named sentences is in no campaign" {
  expect report_on(one_each([banner, banner, banner]), ignoring("{banner}\n"))
    == three_in_no_campaign + [1, 2, 3].map(n => entry(n, n, [caution, no_links])).join("")
}

test "the named text may have a byte-order mark, and be wrapped differently from the mail" {
  stamps = "\u{feff}CAUTION: This email originated from outside\r\n"
    + "of the organization. Do not click links or\r\n"
    + "open attachments unless you recognize the\r\n"
    + "sender and know the content is safe.\r\n\r\n{footer}\r\n"
  wrapped = banner.replace("not click", "not\nclick").replace("know the", "know\nthe")
  letters: List<Text> = [guns, guns, guns, "Where is my passport?"]
  expect report_on(
    one_each(letters.map(letter => "{wrapped}\n\n{letter}\n\n{footer}")),
    ignoring(stamps),
  ) == """
    Mailbox: 4 messages from 4 senders
    Campaigns: 1
    In no campaign: 1 message from 1 sender
    Reading queue: 1 entry

    CAMPAIGN 1: 3 messages from 3 senders
      | {caution}
      | {no_links}
      | {guns}
      | {footer}

    READING QUEUE, most personal first
    {entry(1, 4, [caution, no_links, letters[3], footer])}
    """
}

test "a named sentence that only one sender has is queued" {
  expect report_on(one_each([guns, guns, "{guns}\n\n{footer}"]), ignoring("{footer}\n")) == """
    Mailbox: 3 messages from 3 senders
    Campaigns: 1
    In no campaign: 0 messages from 0 senders
    Reading queue: 1 entry

    {gun_campaign}
    READING QUEUE, most personal first

    1. Cy <cy@example.org>, campaign 1
      Message 3, undated
      Added:    {footer}

    """
}

test "a file with no sentences changes nothing" {
  expect report_on(one_each([guns, guns, guns]), ignoring(each("", "\u{feff}", " \r\n"))) == """
    Mailbox: 3 messages from 3 senders
    Campaigns: 1
    In no campaign: 0 messages from 0 senders
    Reading queue: 0 entries

    {gun_campaign}
    """
}
