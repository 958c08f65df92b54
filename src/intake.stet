// The senders' port. One task reads datagrams, one sends grants, and one keeps the names' clock.
// Each transfer has a task that waits for the disk, so a slow sync never holds up a measurement.
import net
import tasks
import /share/archive { Archive }
import /share/wire { Body, Key, Message, Offer, TransferId, Verdict }
import ./allowance
import ./challenges { Challenges }
import ./holds { SharedHolds, Holds }
import ./keeper
import ./names
import ./outstanding { hold_time }
import ./receiver { Admission, SharedReceiver }
import ./troubles { SharedTroubles }
import ./vault { Vault }

shared port SharedChallenges = Challenges { issue, redeem }
shared port SharedAddresses = Addresses { set, get, remove }

// Where each transfer's latest offer came from.
type Addresses { peers: Map<TransferId, net.Peer> = Map() }

fn Addresses.set(edit self, id: TransferId, peer: net.Peer) { @peers[id] = peer }
fn Addresses.get(self, id: TransferId) -> net.Peer? { @peers.get(id) }
fn Addresses.remove(edit self, id: TransferId) { _ = @peers.swap_remove(id) }

// A transfer gives up its place however its task ends, and its name is then held for its archive.
unique type Admitted { id: TransferId, offer: Offer } cleanup dismiss(id, offer.archive)

fn dismiss(id: TransferId, archive: Archive) {
  names.release(id, archive)
  SharedAddresses.remove(id)
}

// Runs until it's canceled.
pub fn serve(socket: net.Socket, key: Key, vault: Vault) {
  // **Shares.** Nothing is granted for the first second, while an earlier run's grants lapse.
  claim before SharedReceiver.tick(now) {
    any Clock.monotonic returned began { now - began >= 1s }
  }

  with SharedAddresses = Addresses {},
      SharedHolds = Holds(Clock.monotonic()),
      SharedChallenges = Challenges(wire.random_u64(), Clock.monotonic()) {
    tasks.cancel_when(
      () => tasks.workers<Admitted>(
        max_tasks: tasks.unlimited,  // The Receiver limits them, and reading must never stop.
        () => next_transfer(socket, key),
        admitted => {
          verdict = keeper.receive(vault, admitted.id, admitted.offer) else return
          if verdict is :trouble {
            SharedTroubles.note(admitted.offer.archive, Clock.monotonic())
          }

          tell(socket, key, admitted.id, with_challenge(verdict))
        },
      ),
      () => _ = tasks.all(() => send_grants(socket, key), names.keep_clock),
    )
  }
}

// Handles datagrams until one of them starts a transfer.
fn next_transfer(socket: net.Socket, key: Key) -> tasks.Next<Admitted> {
  // **Recordings.** No offer reaches the receiver unless it has just been found fresh.
  claim before SharedReceiver.admit(admitted, _, at) {
    last SharedChallenges.redeem(admitted, _, at) returned true
  }

  var datagram = List<u8>()
  loop {
    datagram.clear()
    peer = match Udp.receive(socket, edit datagram, wire.max_datagram_size) {
      :ok(_, peer) => peer
      :refused | :timed_out => return :not_yet
      :canceled => return :done
      :closed | :malformed => {
        Log.line("the senders' socket failed")
        tasks.quit(1)
      }
    }

    now = Clock.monotonic()
    Message { transfer: id, body } = wire.decode(key, datagram) else continue
    match take body {
      :piece(mark, piece) => SharedReceiver.hear(id, mark, piece, now)
      :probe(mark) => SharedReceiver.hear(id, mark, none, now)
      :offer(offer) => match admit_if_fresh(id, offer, now) {
        some(:started) => {
          SharedAddresses.set(id, peer)
          return :ok(Admitted { id, offer })
        }
        some(:repeated) => SharedAddresses.set(id, peer)
        some(:busy) => refuse(socket, key, peer, id, :busy)
        none => refuse(socket, key, peer, id, :stale)
      }
      :grant(_) | :verdict(_, _) => {}  // These are a receiver's own, so two can't talk forever.
    }
  }
}

// Returns none for an offer that's stale. A live transfer's sender repeats the one that it began
// with.
fn admit_if_fresh(id: TransferId, offer: Offer, now: MonotonicTime) -> Admission? {
  if SharedChallenges.redeem(id, offer.challenge, now) {
    return names.admit(id, offer.archive, now)
  }

  if SharedReceiver.is_live(id, now) { :repeated } else { none }
}

fn refuse(socket: net.Socket, key: Key, peer: net.Peer, id: TransferId, verdict: Verdict) {
  reply(socket, key, peer, Message { transfer: id, body: with_challenge(verdict) })
}

// The challenge is for the sender's next transfer, if it tries again.
fn with_challenge(verdict: Verdict) -> Body {
  :verdict(verdict, SharedChallenges.issue(Clock.monotonic()))
}

fn send_grants(socket: net.Socket, key: Key) {
  began = Clock.monotonic()
  while tasks.sleep(allowance.tick_length) is :woke {
    now = Clock.monotonic()
    if now - began < hold_time { continue }
    SharedReceiver.tick(now)
    for granted in SharedReceiver.latest_grants() {
      tell(socket, key, granted.transfer, :grant(granted.grant))
    }
  }
}

fn tell(socket: net.Socket, key: Key, id: TransferId, body: Body) {
  peer = SharedAddresses.get(id) else return  // The transfer has ended since the tick.
  reply(socket, key, peer, Message { transfer: id, body })
}

// A reply that can't be sent is as good as lost on the way, which senders allow for.
fn reply(socket: net.Socket, key: Key, peer: net.Peer, message: Message) {
  _ = Udp.reply(socket, peer, wire.encode(key, message))
}
