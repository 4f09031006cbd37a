// Fetches the index and the profiles' files from an Argo Global Data Assembly Centre, or a mirror.
import streams
import system
import web
import ./index { Edition, Entry }
import ./index_scan { Found, NotAnIndex }
import ./place { Region }
import ./redirects { Barred }

// `excluded` has the names of files that mustn't be downloaded, from any folder.
pub type Archive { client: web.Client, pub readonly excluded: Set<Text> }

// The call for the index is tried again only until its body begins. If that breaks off, the index
// is started again by a new call, which has its own tries.
const max_tries_per_call = 4
const max_index_starts = 4

pub fn at(url: Url, excluded: Set<Text> = Set()) -> Archive {
  retry = web.Retry {
    max_attempts: max_tries_per_call,
    statuses: [429, 500, 502, 503, 504],
    first_delay: 1s,
  }

  Archive { client: web.Client { site: web.site(url), timeout: 1m, retry }, excluded }
}

// Whether a request can't download an excluded file, even by a redirect that the client follows.
pub spec fn Archive.may_send(self, path: Url, request: web.Request) -> Bool {
  @excluded.is_empty()
    or (request.max_redirects == 0
      and (request.method == "HEAD" or not @excluded.has(redirects.file_name(path))))
}

pub data Unavailable { problem: Text }

// The index has millions of lines, so it's searched as it arrives. If it breaks off, the search
// starts again, since the archive may have rewritten it meanwhile.
pub fn Archive.search(self, region: Region) -> Found {
  claim if succeeds { result.is_search_of(region) }
  claim before web.Client.open(_, path, request, _) { @may_send(path, request) }

  var starts = 0
  loop {
    starts += 1
    return @search_once(region) catch e {
      match e {
        web.SendResult(:truncated(200, _)) if starts < max_index_starts => continue
        web.SendResult(result) => fail Unavailable { problem: result.describe() }
        streams.LineTooLong(_) => fail Unavailable { problem: "it has a line of over a megabyte" }
        NotAnIndex(_) => fail Unavailable { problem: "it isn't an Argo index" }
        Barred(barred) => fail Unavailable { problem: "{barred}" }
        Unavailable(failure) => fail failure
      }
    }
  }
}

fn Archive.search_once(self, region: Region) -> Found {
  claim if succeeds { result.is_search_of(region) }

  request = web.Request { max_body: system.no_limit, decompress: true }
  var call = redirects.open(@client, @excluded, "/ar_index_global_prof.txt", request)
  if call.response.status != 200 {
    fail Unavailable { problem: "its status is {call.response.status}, and not 200" }
  }

  found = index_scan.run(region, @excluded, () => {
    var piece = List<u8>()
    if call.next(edit piece) { piece } else { none }
  })

  if call.response.maybe_truncated {
    fail Unavailable { problem: "it came with no length, so it may have been cut short" }
  }

  found
}

pub type Body = bytes(List<u8>) | missing | failed(problem: Text) | excluded

// Fetches one edition of a file that the index lists, from that file's folder.
pub fn Archive.fetch(self, listed: Entry, edition: Edition) -> Body {
  // An excluded file is never downloaded, and isn't even looked for if it's the one that's listed.
  claim before web.Client.send(_, _, request) {
    if @excluded.has(Entry { ..listed, edition }.name()) {
      request.method == "HEAD" and edition != listed.edition
    }
  }

  claim if result is :missing {
    any web.Client.send(_, _, _) returned reply {
      reply is :response(response) and response.status == 404
    }
  }

  claim if result is :bytes(bytes) {
    any web.Client.send(_, _, _) returned reply {
      reply is :response(response) and response.status == 200 and response.body == bytes
    }
  }

  wanted = Entry { ..listed, edition }
  if @excluded.has(wanted.name()) {
    // An unlisted review may not exist, and then its preliminary edition counts.
    return if edition != listed.edition and @lacks(wanted) { :missing } else { :excluded }
  }

  path = address_of(wanted) else return :failed("its path isn't one inside the archive")
  reply = redirects.send(@client, @excluded, path, web.Request {}) catch barred {
    return :failed("{barred}")
  }

  match take reply {
    :response(response) if response.status == 200 => :bytes(response.body)
    :response(response) if response.status == 404 => :missing
    other => :failed(other.describe())
  }
}

// Whether the archive says that it has no such file. This doesn't download it.
fn Archive.lacks(self, entry: Entry) -> Bool {
  path = address_of(entry) else return false
  reply = redirects.send(@client, @excluded, path, web.Request { method: "HEAD" }) catch _ {
    return false
  }

  reply is :response(response) and response.status == 404
}

fn address_of(entry: Entry) -> Url? { web.object_path("/dac/", entry.path()) }
