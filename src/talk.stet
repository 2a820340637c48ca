// Handles one connection. A write gets its reply only once it's on disk, and a read sees only
// what's on disk.
import cores
import error
import net
import tasks
import server/listener
import server/rules
import server/saved_state
import server/slots
import ./drafts { Draft }
import ./names { Name }
import ./protocol { DraftRequest, Listing, Request, WriteRequest }
import ./rejection { Rejection }
import ./replies
import ./search { Query }
import ./snapshots { read_stock, Snapshot }
import ./stock { database, Stock }

const max_line_size = 4_096
const max_unattended_searches = 2

pub const options: listener.Options = listener.Options {
  // A joiner may go and look at the leaves, and the draft ends with its connection.
  idle_timeout: 1h,
  request_read_timeout: 30s,
  shutdown_timeout: 4s,
  files_per_connection: 0,
  // The largest draft takes about 3 MB, with a copy of its plan in each savepoint, and the largest
  // search as much again. test/crowding.py fills a server with those.
  memory_per_connection: 8 << 20,
}

pub fn handle_connection(edit connection: listener.Connection, search_time: Duration) {
  // Nobody keeps an old stock in memory while they wait, unless they can be made to give it up.
  claim never uses saved_state.Database.state except [read_stock, Snapshot.new]

  var session: Draft? = none
  loop {
    connection.mark_idle()  // A shutdown doesn't wait for a connection that is between requests.
    line = connection.read_line(max_line_size)
    request = protocol.parse(line) catch rejection {
      connection.send("{replies.rejected(rejection)}\n")

      // The client may be speaking another protocol, so its later lines mustn't run as commands.
      // One that has begun a cabin isn't, and shouldn't lose its draft to a typing mistake.
      if rejection.reason is :unknown and session is none { return }
      continue
    }

    respond(edit connection, edit session, request, search_time) catch e {
      match e {
        Rejection(rejection) => connection.send("{replies.rejected(rejection)}\n")
        error.Error(failure) => connection.send("{report_unsaved(failure)}\n")
        listener.EndReason(reason) => fail reason
      }
    }

    if request is :quit { return }
  }
}

// The listener calls this whenever a connection ends, unless handle_connection returned.
pub fn send_goodbye(socket: net.Conn, reason: listener.EndReason) {
  match reason {
    :full => _ = Net.write(socket, "ERR full the server has no room for this connection\n")
    :too_long => _ = Net.write(socket, "ERR bad a line is at most {max_line_size} bytes\n")
    :draining | :idle | :stopped(_) | :closed | :aborted => {}
  }
}

fn respond(
  edit connection: listener.Connection,
  edit session: Draft?,
  request: Request,
  search_time: Duration,
) {
  // A write is one change to the store, and is confirmed only once the store has saved that.
  claim saved_state.Database.change.calls.size <= if is_write(request) { 1 } else { 0 }
  claim if succeeds and is_write(request) { saved_state.Database.change returned _ }
  claim before listener.Connection.send(_, _) {
    if is_write(request) { saved_state.Database.change returned _ }
  }

  reply: Text = match request {
    :write(change) => write(change)
    :list(listing) => return send_listing(edit connection, listing)
    :show_cabin(cabin) => read_stock(stock => replies.show_cabin(stock, cabin))
    :begin(cabin) => begin(edit session, cabin)
    :amend(cabin) => amend(edit session, cabin)
    :in_draft(draft_request) => {
      edit draft = session else fail no_draft()
      respond_in_draft(edit connection, edit draft, draft_request, search_time)
    }
    :commit => commit(edit session)
    :abort => abort(edit session)
    :quit => "OK"
  }

  connection.send("{reply}\n")
}

spec fn is_write(request: Request) -> Bool { request is :write(_) | :commit }

// A listing goes on for as long as it's being read. If it has to give way, its connection ends.
fn send_listing(edit connection: listener.Connection, listing: Listing) {
  snapshot = Snapshot()
  replies.send_listing(snapshot.stock, listing, part => {
    snapshot.unless_in_the_way(() => connection.send(part))
  })
}

// ## Writes

fn write(request: WriteRequest) -> Text {
  match request {
    :add_log(log, species) => save(stock => stock.add_log(log, species))
    :add_leaf(key, length, width, flaws) => save(stock => stock.add_leaf(key, length, width, flaws))
    :record_flaw(key, flaw) =>
      replies.flaw_recorded(change_stock(stock => stock.record_flaw(key, flaw)))
    :remove_log(log) => save(stock => stock.remove_log(log))
    :remove_leaf(key) => save(stock => stock.remove_leaf(key))
    :use_spares(cabin, wall) => change_stock(stock => {
      stock.use_spares(cabin, wall)
      replies.show_wall(stock, cabin, wall)  // here, so that it shows nobody's later change
    })
    :mark_wall_cut(cabin, wall, leaves) => save(stock => stock.mark_wall_cut(cabin, wall, leaves))
    :release(cabin) => save(stock => stock.release(cabin))
    :retire(cabin) => save(stock => stock.retire(cabin))
  }
}

// Runs `apply` on a private copy of the stock, and returns its result once its edits are on disk.
// If it fails, they're discarded.
fn change_stock<T: Copy + Owned>(
  apply: pure fn(edit Stock) -> T fails Rejection uses nothing,
) -> T {
  snapshots.wait_for_room()
  database.change(rules.no_caller(), (stock, _) => apply(edit stock))
}

// Makes a change that has nothing to report, and returns its reply.
fn save(apply: pure fn(edit Stock) fails Rejection uses nothing) -> Text {
  change_stock(apply)
  "OK"
}

fn report_unsaved(failure: error.Error) -> Text {
  Log.line("can't save a change: {failure}")
  if failure.had_no_effect() {
    "ERR down nothing was saved"
  } else {
    "ERR unsure it may have been saved"
  }
}

// ## Opening and closing a draft

fn begin(edit session: Draft?, cabin: Name) -> Text {
  check_no_draft(session)
  read_stock(stock => stock.check_new_cabin(cabin))
  session = Draft(cabin)
  "OK"
}

fn amend(edit session: Draft?, cabin: Name) -> Text {
  check_no_draft(session)
  session = Draft.amending(cabin, read_stock(stock => stock.cabin(cabin).runs))
  "OK"
}

fn commit(edit session: Draft?) -> Text {
  draft = session else fail no_draft()
  cabin = draft.finished_cabin()
  confirmation = save(stock => match draft.original {
    none => stock.commit(draft.cabin, cabin)
    some(original) => stock.amend(draft.cabin, original, cabin.runs)
  })

  session = none  // After a failure, the draft stays open to be mended.
  confirmation
}

fn abort(edit session: Draft?) -> Text {
  if session is none { fail no_draft() }
  session = none
  "OK"
}

fn check_no_draft(session: Draft?) {
  if session is some(draft) {
    fail Rejection(:session, "cabin {draft.cabin} is still open")
  }
}

fn no_draft() -> Rejection { Rejection(:session, "BEGIN a cabin first") }

// ## Working in a draft

fn respond_in_draft(
  edit connection: listener.Connection,
  edit draft: Draft,
  request: DraftRequest,
  search_time: Duration,
) -> Text {
  // Trying choices takes nothing from anyone.
  claim saved_state.Database.change never called

  match request {
    :describe(wall) => read_stock(stock => draft.describe(stock, wall))
    :drop_wall(wall) => read_stock(stock => draft.drop_wall(stock, wall))
    :choose(wall, leaves, position) =>
      read_stock(stock => draft.choose(stock, wall, leaves, position))
    :fetch(wall, count, scope) => {
      connection.flush()     // so that earlier replies don't wait for the search
      snapshot = Snapshot()  // The query and the search have to see the same moment's stock.
      excluded = draft.leaves_of_other_walls(wall)
      reusable = draft.reusable_leaves(snapshot.stock)
      query = Query { wall: draft.wall(wall), scope, excluded, reusable, count }
      return fetch(connection.socket, snapshot, query, search_time)
    }
    :set_savepoint(name) => draft.set_savepoint(name)
    :roll_back(name) => draft.roll_back(name)
    :show => return replies.show_draft(draft)
  }

  "OK"
}

// Other connections are served during a search. One that runs out of time or has to give way offers
// nothing, since what it had found may not be the best.
fn fetch(socket: net.Conn, snapshot: Snapshot, query: Query, search_time: Duration) -> Text {
  stock = snapshot.stock
  offers = tasks.cancel_when(
    () => tasks.limit_waits(
      search_time,
      () => snapshot.unless_in_the_way(() => cores.compute(() => search.find_offers(stock, query))),
    ),
    () => wait_until_abandoned(socket),
  ) else fail Rejection(:slow, "try one LOG or SPECIES, or try later")
  replies.list_offers(offers)
}

// A client that has left looks the same as a script that has sent its last request and still waits
// for the replies. So a few such searches carry on, and this returns for the rest.
fn wait_until_abandoned(socket: net.Conn) {
  if Net.wait_for_close(socket) is not :closed { return }
  _ = slots.run_when_free(
    "unattended searches",
    () => max_unattended_searches,
    1s,
    () => tasks.sleep(forever),
  )
}
