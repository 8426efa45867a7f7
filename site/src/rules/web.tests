const ann: Seat = 0
const bob: Seat = 1
const cat: Seat = 2

fn strangers() -> Web { Web([3; seat_count]) }

// Ann has learned Bob's secret, and is this annoyed with him.
fn feud(grudge: Int) -> Web {
  var web = strangers()
  web.notice(ann, bob)
  web.change_grudge(ann, bob, grudge)
  web
}

fn chain_of(take web: Web) -> List<(Seat, Seat)> {
  web.inspect().map(said => (said.speaker, said.owner))
}

test "however annoyed, nobody tells a secret that they haven't learned" {
  var web = strangers()
  web.change_grudge(ann, bob, 99)
  expect chain_of(web).is_empty()
  web.notice(ann, bob)
  expect chain_of(web) == [(ann, bob)]
}

test "annoyance has to beat loyalty and fear together, and a tie is silence" {
  var web = feud(5)
  web.change_loyalty(ann, bob, 2)
  web.notice(bob, ann)
  expect web.scales(ann, bob) == Scales { annoyance: 5, loyalty: 2, fear: 3 }
  expect chain_of(web).is_empty()
  web.change_grudge(ann, bob, 1)
  expect chain_of(web) == [(ann, bob), (bob, ann)]
}

test "the smell counts against you, and against nobody else" {
  var web = feud(1)
  web.set_smell(ann, 4)
  expect web.scales(ann, you).annoyance == 4 and web.scales(ann, bob).annoyance == 1
}

test "a bystander who knows a secret frightens its owner only as a backer" {
  var web = feud(4)
  web.notice(cat, ann)
  expect web.scales(ann, bob).fear == 0
  web.back(cat, bob)
  expect web.scales(ann, bob).fear == 3
  expect chain_of(web) == [(ann, bob), (cat, ann)]
  web.notice(bob, ann)
  expect web.scales(ann, bob).fear == 6
}

test "once Bob's secret is out it stops protecting you" {
  var web = feud(0)
  web.notice(bob, you)
  web.notice(you, bob)
  web.set_smell(bob, 1)
  expect chain_of(web).is_empty()

  web.change_grudge(ann, bob, 1)
  chain = web.inspect()
  expect chain.map(said => (said.speaker, said.owner)) == [(ann, bob), (bob, you)]
  expect chain[1].scales == Scales { annoyance: 3, loyalty: 0, fear: 0 }
}

test "the keener of two accusers tells the secret, and it's never told again" {
  var web = feud(1)
  web.notice(cat, bob)
  web.change_grudge(cat, bob, 2)
  expect web.inspect().map(said => said.speaker) == [cat]
  expect web.inspect().is_empty()
}

test "of two who are equally keen, the one in the lower seat speaks" {
  var web = feud(2)
  web.notice(cat, bob)
  web.change_grudge(cat, bob, 2)
  expect chain_of(web) == [(ann, bob)]
}

test "a friend turns on the accuser, but you stay out of it" {
  var web = feud(1)
  for onlooker in [cat, you] {
    web.notice(onlooker, ann)
    web.change_loyalty(onlooker, bob, if onlooker == you { 9 } else { 2 })
  }

  expect chain_of(web) == [(ann, bob), (cat, ann)]
}
