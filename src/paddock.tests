test "a rider who is sent too much misses some of it, and stays on the broom" {
  var here = Paddock {}, tx = Tx.for_test()
  expect here.enter("ann") and here.mount("ann", :clover)
  for _ in 0..1000 { _ = here.tell(edit tx, "bo", :clover, "boo".repeat(100)) }

  news = here.take_news("ann")
  expect news.size < max_outbox_size + 100
  expect news.ends_with("boo\n(You fell behind, and missed some news.)\n")
  expect here.riders.get(:clover) == "ann"

  _ = here.tell(edit tx, "bo", :clover, "again")
  expect here.take_news("ann") == "again\n"
}
