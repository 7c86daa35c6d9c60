// Follows a GBFS feed in a task of its own, so that a slow one never freezes the screen.
import client
import io
import tasks
import web
import ./gbfs { Directory }
import ./station { Snapshot }

const poll_interval = 30s

// Stations are seldom added, moved or renamed.
const sites_lifetime = 10m

const no_stations = "has no station that can be used"

// Where the feed's two files are.
pub type Source = folder(Path) | server(web.Site)

pub type Update = counts(Snapshot) | problem(Text)

// Holds the newest update until the screen takes it.
pub shared port Inbox = Tray { put, collect }

pub type Tray { waiting: Update? }

pub fn Tray.new() -> Tray { Tray { waiting: none } }

fn Tray.put(edit self, take update: Update) { @waiting = update }

fn Tray.collect(edit self) -> Update? { @waiting.take() }

type Problem { message: Text }
type Sites { directory: Directory = Directory.new(), fetched_at: MonotonicTime? = none }

// Puts an update in the Inbox at once, and then after each interval, until it's canceled.
pub fn follow(source: Source) {
  var sites = Sites {}

  // The usual pool logs its failures, which would scribble on the screen.
  with Http = client.new_pool(quiet: true) {
    loop {
      Inbox.put(Update.counts(poll(source, edit sites)) catch e { Update.problem(e.message) })
      if tasks.sleep(poll_interval) is not :woke { return }
    }
  }
}

fn poll(source: Source, edit sites: Sites) -> Snapshot {
  now = Clock.monotonic()
  if not (sites.fetched_at is some(then) and now - then < sites_lifetime) {
    // The old list will do until a new one comes, and counts shouldn't wait for that.
    sites = Sites { directory: fetch_sites(source), fetched_at: now } catch e {
      if sites.fetched_at is none { fail e }
      sites
    }
  }

  contents = fetch(source, gbfs.status_file)
  counted = gbfs.parse_status(contents, sites.directory) catch e {
    fail problem(gbfs.status_file, "{e}")
  }

  if counted.stations.is_empty() { fail problem(gbfs.status_file, no_stations) }
  counted
}

fn fetch_sites(source: Source) -> Directory {
  contents = fetch(source, gbfs.sites_file)
  sites = gbfs.parse_sites(contents) catch e { fail problem(gbfs.sites_file, "{e}") }
  if sites.is_empty() { fail problem(gbfs.sites_file, no_stations) }
  sites
}

fn fetch(source: Source, name: Str) -> List<u8> {
  match source {
    :folder(folder) => io.read("{folder}/{name}") catch e { fail problem(name, "{e.reason}") }
    :server(site) => {
      call = web.Request { decompress: true, max_redirects: 5, timeout: 20s }
      response = web.Client { site }.request("/{name}", call) catch e {
        fail problem(name, e.operator_message())
      }

      response.body
    }
  }
}

fn problem(file: Str, reason: Str) -> Problem { Problem { message: "{file}: {reason}" } }
