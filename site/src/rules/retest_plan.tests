import time
import ./audit { Spot }
import ./finding { Claim }
import ./shop { new_shop }

fn chosen_for(locations: [List<Int>]) -> List<Int> {
  needs = locations.map(pages => Need { id: FindingId(1), pages: pages.map(n => PageId(n)) })
  choose_pages(needs, none).map(page => Int(page))
}

expect chosen_for([]) == []
expect chosen_for([[], [4]]) == [4]
expect chosen_for([[1, 3], [2, 3], [3, 4]]) == [3]
expect chosen_for([[2, 1]]) == [1]

test "the most useful page is dropped if the pages after it do its work" {
  expect chosen_for([[1, 2], [1, 2], [1, 3], [1, 3], [2], [3]]) == [2, 3]
}

test "only claimed fixes are planned, each once, and never where an exception applies" {
  var shop = new_shop()
  shared = shop.log(:shared(shop.picker))
  everywhere = shop.log(:shared(shop.form))
  local = shop.log(:page(shop.home))
  _ = shop.log(:page(shop.about))
  shop.make_exception(shop.home, [shared])
  var book = Book(audit: shop.audit)
  day = time.Date.of(2027, 1, 4) else panic("that's a date")
  for id in [shared, everywhere, local] { book.claim_fix(id, Claim { day }) }
  expect plan_retest(book).visits == [
    Visit { page: shop.home, findings: [everywhere, local] },
    Visit { page: shop.checkout, findings: [shared] },
  ]

  book.audit.remove_exception(Spot {
    page: shop.home,
    component: shop.picker,
    check: shop.keyboard,
  })

  expect plan_retest(book).visits
    == [Visit { page: shop.home, findings: [shared, everywhere, local] }]
}

test "the page that she's on is kept, unless that would add a page" {
  needs = [[1, 2], [2, 3]].map(pages => Need { id: FindingId(1), pages: pages.map(n => PageId(n)) })
  expect choose_pages(needs[..1], PageId(2)) == [PageId(2)]
  expect choose_pages(needs, PageId(1)) == [PageId(2)]
}
