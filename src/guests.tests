import calls { Edit }
import sim
import tasks
import server/scenarios
import ./account { signed_up, signed_up_as }
import ./invitation_code
import ./main { play }
import ./parties { gather }
import ./state { supper }

test "a code lets someone in once, however it's typed" with scenarios {
  play(() => {
    (party, di) = (gather(), signed_up("Di"))
    expect di.send(Server.guests.join("AAAA-AAAA")) fails e and e.message.contains("No party has")
    expect di.send(Server.guests.invitation(party.code))
      == Invitation { party_name: "Supper", host: "Ann", guest_count: 3, is_accepted: false }
    expect di.send(Server.guests.join(party.code.lower_ascii())) == party.id
    expect party.bo.send(Server.guests.join(party.code)) == party.id
    guests = di.send(Server.parties.show(party.id)).guests
    expect guests.map(guest => guest.name) == ["Ann", "Bo", "Cy", "Di"]
  })
}

test "eleven people race for the last nine seats, and nine get one" (_order: sim.Seed)
    with scenarios {
  set_time_limit(2m)
  play(() => {
    party = gather()
    friends = List.filled_by(11, i => signed_up("friend-{i}"))
    simulate(only: [], () => {
      replies = tasks.map_index(11, i => friends[i].post_call(Server.guests.join(party.code)))
      expect replies.count(reply => reply.status() == 200) == 9
      expect replies.count(reply => reply.contains("That party is full")) == 2
    })
  })
}

test "a removed guest can't see the party, or come back with the old code" with scenarios {
  play(() => {
    party = gather()
    party.ann.send(Server.guests.remove(party.id, party.guest("Bo").id))
    expect party.bo.send(Server.parties.show(party.id)) fails e and e.kind is :not_found
    expect party.bo.send(Server.guests.join(party.code)) fails e and e.kind is :invalid
  })
}

test "a guest can sit out, but only the host moves other people" with scenarios {
  play(() => {
    party = gather()
    (bo_id, cy_id) = (party.guest("Bo").id, party.guest("Cy").id)
    for call in [
      Server.guests.remove(party.id, cy_id),
      Server.guests.make_host(party.id, bo_id),
      Server.guests.set_sitting_out(party.id, cy_id, true),
    ] {
      expect party.bo.send(call) fails e and e.message == "Only the host can do that."
    }

    party.bo.send(Server.guests.set_sitting_out(party.id, bo_id, true))
    expect party.guest("Bo").is_sitting_out and not party.guest("Cy").is_sitting_out
    party.ann.send(Server.guests.set_sitting_out(party.id, bo_id, false))
    expect not party.guest("Bo").is_sitting_out
  })
}

test "the host hands over to someone who's still there before leaving" with scenarios {
  play(() => {
    party = gather()
    (bo_id, cy_id) = (party.guest("Bo").id, party.guest("Cy").id)
    expect party.ann.send(Server.guests.leave(party.id)) fails e
      and e.message.contains("needs its host")
    party.cy.send(Server.guests.leave(party.id))
    expect party.ann.send(Server.guests.make_host(party.id, cy_id)) fails e
      and e.message.contains("already left")
    party.ann.send(Server.guests.make_host(party.id, bo_id))
    party.ann.send(Server.guests.leave(party.id))
    expect party.bo.send(Server.parties.show(party.id)).is_host
  })
}

test "a second Bo can't join, and a guest can't become one" with scenarios {
  play(() => {
    party = gather()
    refusal = "The name “Bo” is taken at Supper. Choose another."
    expect signed_up_as("Bo", "another-bo").send(Server.guests.join(party.code)) fails e
      and e.message == refusal
    expect party.cy.send(Server.account.rename(Edit.of("Cy", "Bo"))) fails e
      and e.message == refusal
    expect party.names() == ["Ann", "Bo", "Cy"]
  })
}

test "a new name that would do nowhere is refused first, even at a party that's full"
    with scenarios {
  play(() => {
    party = gather()
    for number in 4..=12 { _ = party.new_guest("Guest {number}") }
    expect signed_up("Di").send(Server.guests.join(party.code, UserName("One\nTwo"))) fails e
      and e.message == "A name can't have a line break."
  })
}

test "of two who want one name at the same moment, just one gets it" (_order: sim.Seed)
    with scenarios {
  set_time_limit(2m)
  play(() => {
    (party, kims) = (gather(), [signed_up_as("Kim", "kim-1"), signed_up_as("Kim", "kim-2")])
    joins = kims.map(kim => kim.new_call(Server.guests.join(party.code)))
    renames = [
      party.bo.new_call(Server.account.rename(Edit.of("Bo", "Lee"))),
      party.cy.new_call(Server.account.rename(Edit.of("Cy", "Lee"))),
    ]
    statuses = simulate(only: [], () => tasks.map(joins + renames, call => call.send().status()))
    expect statuses[..2].sorted() == [200, 400] and statuses[2..].sorted() == [200, 400]
    (bo, cy) = if statuses[2] == 200 { ("Lee", "Cy") } else { ("Bo", "Lee") }
    expect party.names() == ["Ann", bo, cy, "Kim"]

    // People who share no party may share a name.
    brunch = party.ann.send(Server.parties.create("Brunch"))
    code = party.ann.send(Server.parties.show(brunch)).code
    expect kims[if statuses[0] == 200 { 1 } else { 0 }].send(Server.guests.join(code)) == brunch
  })
}

// Nothing limits how often a code is tried. This many take a year to get into one party of 1,000,
// at 100,000 tries a second.
const enough_codes = 100_000 * 86_400 * 365 * 1_000

test "a party's code is too long to guess" with scenarios {
  play(() => {
    letter_count = gather().code.replace("-", "").size
    expect 20.pow(letter_count) >= enough_codes
  })
}

test "codes are drawn from enough to outlast a guesser, and each can be typed back" {
  db = supper()
  codes = List.filled_by(2_000, _ => parties.unused_code(db))
  expect Set.of(codes).size == codes.size
  expect codes.all(code => invitation_code.tidy(code.lower_ascii().replace("-", " ")) == code)

  var possible = 1
  for position in 0..codes[0].size { possible *= Set.of(codes.map(code => code[position])).size }
  expect possible >= enough_codes
}
