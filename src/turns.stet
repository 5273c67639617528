// Gives out the lock on a folder in the order that it was asked for, which the system doesn't.
//
// Each waiter keeps a ticket in the folder, which is an empty file that it has locked. It only asks
// for the folder's lock once all the tickets that it found there are unlocked. A ticket is unlocked
// when its process ends, so one that's left behind holds nobody up.
import io
import uuid

const ticket_prefix = ".waiting-"

pub fn wait(folder: io.Folder) -> io.Lock {
  loop {
    // Listing comes first, and no name is used twice, so two waiters never wait for each other.
    ahead = folder.list_names().filter(listed => listed.starts_with(ticket_prefix))
    name = "{ticket_prefix}{uuid.v4(Random.bytes(16))}"
    ticket = folder.create_new(name, replacing: none)
    ticket.lock()

    // Until it was locked, another waiter could take it for one that was left behind.
    if not folder.exists(name) { continue }

    for other in ahead { wait_for_ticket(folder, other) }
    turn = folder.lock()
    folder.remove(name, durable: false)
    return turn
  }
}

// Another user's private ticket is passed over. Otherwise, if it was left behind, it would stop
// every writer.
fn wait_for_ticket(folder: io.Folder, name: Str) {
  {
    ticket = folder.open(name)
    ticket.lock(shared: true)
    folder.remove(name, durable: false)
  } catch io.Error { reason: :missing | :denied, .. } {}
}
