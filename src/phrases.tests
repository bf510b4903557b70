import ./samples { mailbox }

expect phrases_of(["Please vote no on this bill."]).size == 3
expect phrases_of(["Vote no.", "vote NO!", "..."]).size == 1

test "a phrase is shared if enough people use it, however often one of them does" {
  mail = mailbox([("ann", "Vote no. Help me."), ("ann", "Help me."), ("bob", "Vote no. Thanks.")])
  expect keep_shared(phrasings(mail), 2).map(profile => (profile.shared.size, profile.prose_size))
    == [(1, 2), (0, 1), (1, 2)]
}

test "the overlap is the size of the intersection" (first: List<u8>, second: List<u8>) {
  expect overlap(sorted_set(first.map(n => u64(n))), sorted_set(second.map(n => u64(n))))
    == Set.of(first).intersection(Set.of(second)).size
}
