import ./helpers { iberia, today }

fn sheet_of(text: Str) -> Text { sheet.printed(lines(trip.read(text, today))) }

test "the sheet has each stay's check-in and checkout" {
  expect sheet_of(iberia) == """
    From Mon 3 May 2027. 6 nights: 5 in stays, 1 traveling.

    Stays
    Place           Check-in   Checkout   Nights
    Porto, Infante  Mon 3 May  Thu 6 May       3
    Madrid          Fri 7 May  Sun 9 May       2  pinned

    Journeys
    Route             Leaves     Arrives    Nights
    London to Porto   Mon 3 May  Mon 3 May       0
    Porto to Madrid   Thu 6 May  Fri 7 May       1
    Madrid to London  Sun 9 May  Sun 9 May       0

    """
}

test "a stay that runs into a pinned booking says how many of its nights do" {
  page = sheet_of(iberia.replace("Three nights", "Six nights"))
  expect page.contains("Mon 3 May  Sun 9 May       6  2 in a clash")
  expect page.contains("Fri 7 May  Sun 9 May       2  pinned\n")
  expect page.contains("To settle\nLine 5: Clash of 3 days")
}

test "a pinned stay keeps both its dates when another pin overlaps it" {
  page = sheet_of("Three nights in Porto from 3 May 2027. Fly to Rome on 5 May.")
  expect page.contains("Mon 3 May  Thu 6 May       3  pinned, 1 in a clash")
}

test "gaps are in the totals" {
  expect sheet_of(iberia.replace("Three nights", "One night"))
    .replace("\n", " ")
    .contains("6 nights: 3 in stays, 1 traveling, 2 with nowhere to sleep.")
}
