import ./fixtures { bill_of, books_with, decided, terms_of, today }
import ./planner { make_plan }

test "an agreement moves the due date only if the day is past the grace period" {
  terms = Terms { ..terms_of(100, 5), grace_days: 4, flat_fee: 10 }
  (asked, due, grace_days) = each((6, 5, 4), (9, 5, 4), (10, 10, 0))
  var books = books_with([decided(terms, asked)])
  record_agreement(edit books, 0)
  expect books.bills[0].terms == Terms { ..terms, due: today + due, grace_days }
}

fn held(supplier: Str) -> Bill {
  Bill { ..bill_of(terms_of(10, 5)), supplier, verdict: :hold }
}

fn refused(supplier: Str) -> Bill { Bill { ..held(supplier), is_refused: true } }
fn count_for(bills: [Bill]) -> Size { count_suppliers_to_ask(make_plan(books_with(bills), today)) }

test "a supplier counts once, if any of its bills is still to ask about" {
  expect count_for([]) == 0
  expect count_for([held("Rent"), held("Lawyer"), held("Rent")]) == 2
  expect count_for([held("Café"), held("CAFÉ"), held("Cafe")]) == 2
  expect count_for([refused("Rent"), held("Rent"), refused("Lawyer")]) == 1
  expect count_for([held("Rent"), decided(terms_of(10, 5), 5)]) == 1
}
