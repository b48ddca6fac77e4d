// Runs the examples that README.md shows.
import server/scenarios { read_file, run_command, write_file }
import ../main { with_tool }

const fees_template: [u8] = embed "../../example/fees.txt"
const fees_records: [u8] = embed "../../example/students.json"

test "the first example" with scenarios {
  with_tool(() => {
    write_file("fees.txt", fees_template)
    write_file("students.json", fees_records)
    expect run_command("fees.txt students.json out").exit_code == 1
    expect read_file("out/letters/001-ann-lee.txt") == """
      Dear Ann Lee,

      Thank you for joining pottery, drawing, and French.
      Your fee is $120.00.

      """
    expect read_file("out/report.txt") == """
      1 letter written, 1 held back.

      Recipient 2 (Bob Ray)
        fee is missing (fees.txt, line 7)

      """
  })
}

const reminder_template: [u8] = embed "../../example/reminder.txt"
const reminder_pieces: [u8] = embed "../../example/pieces.txt"
const reminder_records: [u8] = embed "../../example/members.json"

test "the example of a library's reminder" with scenarios {
  with_tool(() => {
    write_file("reminder.txt", reminder_template)
    write_file("pieces.txt", reminder_pieces)
    write_file("members.json", reminder_records)
    expect run_command("reminder.txt members.json out --pieces pieces.txt").exit_code == 1
    expect read_file("out/letters/002-bob-ray.txt") == """
      January 6, 2027

      Bob Ray
      3 Mill Lane
      Akron

      Dear Bob Ray,

      Our records show that you still have no books.

      Your balance is $0.

      Yours sincerely,
      Mara Quill, Head Librarian

      """
    expect read_file("out/report.txt") == """
      2 letters written, 1 held back.
      No record has is_child (reminder.txt, line 21).

      Recipient 3 (Cy Park)
        address.city is missing (pieces.txt, line 4)
        title in item 2 of loans is missing (reminder.txt, line 9)
        title in item 2 of loans is missing (reminder.txt, line 12)

      """
  })
}

const payment_template: [u8] = embed "../../example/payment.txt"
const payment_records: [u8] = embed "../../example/customers.json"

test "the example of a payment reminder" with scenarios {
  with_tool(() => {
    write_file("payment.txt", payment_template)
    write_file("customers.json", payment_records)
    expect run_command("payment.txt customers.json out").exit_code == 1
    expect read_file("out/letters/001-ann-lee.txt") == """
      January 7, 2027

      Dear Ann Lee,

      You have 2 invoices open:
        - $1,234.50, due December 9, 2026
        - $734.70, due January 4, 2027

      Please pay $1,969.20.

      """
    expect read_file("out/letters/002-bob-ray.txt")
      == "January 7, 2027\n\nDear Bob Ray,\n\nYou have nothing to pay.\n"
    expect read_file("out/report.txt") == """
      2 letters written, 1 held back.

      Recipient 3 (Cy Park)
        amount in item 1 of invoices isn't a number (payment.txt, line 5)

      """
  })
}
