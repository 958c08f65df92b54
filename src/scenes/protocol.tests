// What the server answers to each datagram.
import server/scenarios { close, read_file, remove_file }
import /share/pieces { Gap }
import /share/wire { Mark, Piece }
import ./support/datagrams { offer, only_piece, say, verdict_on }
import ./support/operator { status }
import ./support/server { with_server }

with scenarios

test "an archive is offered, asked for, sent and stored, and then can't be replaced" {
  with_server(() => {
    expect say(1, offer("ledger", "balances")) is none
    expect say(1, :probe(Mark { sequence: 0, stamp: 0 })) is some(:grant(grant))
      and grant.share == 1000
      and grant.gaps == [Gap { start: 0, end: 1 }]
    expect verdict_on(2, offer("ledger", "balances")) == :busy
    expect verdict_on(1, only_piece("balances")) == :stored

    expect verdict_on(2, offer("ledger", "balances")) == :stored
    expect verdict_on(3, offer("ledger", "forgeries")) == :conflict
    expect read_file("data/archives/ledger") == "balances"
  })
}

test "without the key, an offer or a piece gets no reply and changes nothing" {
  with_server(() => {
    expect say(1, offer("ledger", "balances"), signed_with: "a-guess-at-the-key") is none
    expect status().contains("0 unfinished")

    _ = say(1, offer("ledger", "balances"))
    expect say(1, only_piece("BALANCES"), signed_with: "a-guess-at-the-key") is none
    expect verdict_on(1, only_piece("balances")) == :stored
  })
}

test "an archive that doesn't match its digest is discarded, and can be sent again" {
  with_server(() => {
    _ = say(1, offer("ledger", "balances"))
    expect verdict_on(1, only_piece("BALANCES")) == :corrupt
    expect read_file("data/archives/ledger") is none

    _ = say(2, offer("ledger", "balances"))
    expect verdict_on(2, only_piece("balances")) == :stored
  })
}

test "a stored archive keeps its name once its file is moved away" {
  with_server(() => {
    _ = say(1, offer("ledger", "balances"))
    expect verdict_on(1, only_piece("balances")) == :stored
    remove_file("data/archives/ledger")
    expect verdict_on(2, offer("ledger", "balances")) == :damaged
    expect verdict_on(3, offer("ledger", "BALANCES")) == :conflict
  })
}

test "a sender whose address changes gets its replies there, once it repeats its offer" {
  with_server(() => {
    _ = say(1, offer("ledger", "balances"))
    close("sender-1")
    _ = say(1, offer("ledger", "balances"))
    expect verdict_on(1, only_piece("balances")) == :stored
  })
}

test "the server goes on answering a sender whose stamps go backward" {
  with_server(() => {
    _ = say(1, offer("ledger", "balances"))
    for sequence, stamp in [u64(200_000_000), 200_000_000 - 123_456_789] {
      expect say(1, :probe(Mark { sequence, stamp })) is some(:grant(_))
    }

    expect verdict_on(
      1,
      :piece(Mark { sequence: 2, stamp: 0 }, Piece { index: 0, bytes: "balances".bytes }),
    ) == :stored
  })
}
