test "a rider who is sent too much misses some of it, and stays on the broom" {
  var here = Paddock { arrivals: Arrivals(1 << 20) }, tx = Tx.for_test()
  expect here.enter("ann", :v4(1), Clock.monotonic()) is :welcome
    and here.mount("ann", :clover, :ordinary)
  for _ in 0..1000 { _ = here.tell(edit tx, "bo", :clover, "boo".repeat(100)) }

  news = here.take_news("ann")
  expect news.size < max_outbox_size + 100
  expect news.ends_with("boo\n(You fell behind, and missed some news.)\n")
  expect here.riders.get(:clover)?.name == "ann"

  _ = here.tell(edit tx, "bo", :clover, "again")
  expect here.take_news("ann") == "again\n"
}

test "news is taken in whole lines, and the rest waits its turn" {
  var here = Paddock { arrivals: Arrivals(1 << 20) }, tx = Tx.for_test()
  expect here.enter("ann", :v4(1), Clock.monotonic()) is :welcome
  for line in ["olé", "hop", "là"] { _ = here.tell(edit tx, "bo", none, line) }

  expect here.take_news("ann", each(0..5)) == ""
  expect here.take_news("ann", each(5..9)) == "olé\n"
  expect here.take_news("ann", 8) == "hop\nlà\n"
  expect not here.has_news("ann")
}

test "news from before a trial waits until it's over, and news during it is never kept" {
  var here = Paddock { arrivals: Arrivals(1 << 20) }, tx = Tx.for_test()
  expect here.enter("ann", :v4(1), Clock.monotonic()) is :welcome
  expect here.tell(edit tx, "bo", none, "before") == 1
  expect here.mount("ann", :clover, :trial)
  expect here.tell(edit tx, "bo", :clover, "during") == 0
  expect not here.has_news("ann") and here.take_news("ann") == ""

  here.dismount("ann")
  expect here.has_news("ann") and here.take_news("ann") == "before\n"
}
