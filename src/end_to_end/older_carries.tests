// Carry files that earlier releases saved.
import codec
import server/scenarios { write_file }
import ../samples { log_file }
import ./tool { carrying, mailed_bodies, with_tool }

fn write_carry(hex: Str) {
  write_file("carry", codec.from_hex(hex.replace("\n", "")) else panic("it's hex"))
}

// Saved by the last release without `Also lost:`. Call a's notice is unsent, and call b is parked.
// Both are from number 1.
const older_carry = """
  63616c6c2d7061726b2d726563616c6c2063617272792066696c650a576b6c5bd175f74064b61211e2776832b8592afb
  6114850e8bc9dcd94e719d0785360323091a3cc541af9982c6c102c71ec02af0d44e640600a104d82b9acd0cd71bd882
  c6c102c71e40a6d1d44e64060082c6c102c71e80e8e0d44e64060000869a12241fd82b5837c16d737482c6c102c71e00
  64c2d44e64060082ad424ead82c6c102c71e80e8e0d44e640600c09acd82c6c102c71e40a6d1d44e640600416182d83c
  929443323031413119bd02a1069a12241fd82b5837c16d737482c6c102c71ec02af0d44e640600e0e0416282d83c9294
  43323032413119bd0261624162c1c16d82d83c9294433230324131a104fc015837ad429bea05416282c6c102c71ec02a
  f0d44e640600c1c16d82d83c9294433230324131
  """

test "a carry from before lost calls were kept goes on, and names those that are lost from then on"
    with scenarios {
  with_tool(() => {
    write_carry(older_carry)
    rows: [(Int, Str)] = [
      (4, "recall,b,,"),
      (5, "hangup,b,,"),
      (6, "park,c,201,1"),
      (7, "recall,c,,"),
      (8, "hangup,c,,"),
    ]
    expect carrying.give(log_file(rows)).exit_code == 0
    expect mailed_bodies().map(body => body.cut_text("Call id:    ").1 else "")
      == ["a\n", "b\n", "c\nAlso lost:  2027-01-05T09:00:05Z, parked by 202\n"]
  })
}

// Saved by the last release in which `anonymous` was a number, and only a first ring was kept. All
// three calls are from it. Call a was lost, and both the others name it. Call b's notice is unsent.
// Call c was parked at 09:00:05, and rang at 09:00:45 and 09:00:50.
const anonymous_carry = """
  63616c6c2d7061726b2d726563616c6c2063617272792066696c650a8d37f5e6753892a71dfdfd7060bb1c42f61548af
  cb0a129c0a6641bf4403511386360323091a3cc541af99e4e982c6c102c71ec09f09d84e640600a104d82b9acd0cd71b
  d882c6c102c71ec02af0d44e64060082c6c102c71e006dffd44e64060000879a128619241fd82b5837c16d737482c6c1
  02c71e80e8e0d44e64060082d83c9acd4332303282c6c102c71e40a6d1d44e64060082ad424ead82c6c102c71e006dff
  d44e640600c09acd82c6c102c71ec02af0d44e640600416282d83c92944332303149616e6f6e796d6f757319bd02a107
  9a128619241fd82b5837c16d737482c6c102c71e40af0ed54e64060082d83c9acd4332303182c6c102c71e006dffd44e
  640600e082c6c102c71e400971d74e640600416382d83c92944332303149616e6f6e796d6f757319bd026162417ac00b
  97a204fc015837ad429bea07416382c6c102c71e40af0ed54e640600c1c16d82d83c92944332303149616e6f6e796d6f
  75730a417a82c6c102c71ec09f09d84e640600c00b978171a96249616e6f6e796d6f757382f8bb37dc82d83c9acd4332
  303182c6c102c71e006dffd44e64060082d83c9acd4332303282c6c102c71e40a6d1d44e640600
  """

test "a carry that took two strangers for one caller doesn't put that in a notice" with scenarios {
  with_tool(() => {
    write_carry(anonymous_carry)
    rows: [(Int, Str)] = [
      (60, "park,d,201,anonymous"),
      (61, "recall,d,,"),
      (62, "hangup,c,,"),
      (63, "hangup,d,,"),
    ]
    expect carrying.give(log_file(rows)).exit_code == 0
    expect mailed_bodies().map(body => body.cut_text("Call id:    ").1 else "")
      == ["b\n", "c\n", "d\n"]
  })
}

test "a carry that holds only a call's first ring counts the four hours from that" with scenarios {
  with_tool(() => {
    write_carry(anonymous_carry)
    (time, is_given_up) = each(("13:00:45", false), ("13:00:46", true))
    result = carrying.give(samples.export(["2027-01-05T{time}Z,hangup,z,,"]))
    expect result.exit_code == 0 and result.stdout.contains("=> given up") == is_given_up
  })
}
