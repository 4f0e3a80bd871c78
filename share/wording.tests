// A driver acts on these words, and no proof can say that they mean the right thing. So each is
// written out again here.

test title {
  :normal => "Cross normally"
  :slow   => "Cross slowly"
  :alone  => "Cross alone"
  :barred => "Do not cross"
}

test instruction {
  :normal => "Cross with the traffic."
  :slow   => "Cross at a crawl, without stopping or braking on the bridge."
  :alone  => "Wait until the bridge is clear of all other traffic, and then cross at a crawl."
  :barred => "This truck is too heavy for this bridge, even alone."
}
