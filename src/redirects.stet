// Makes a request, and follows its redirects inside the archive, but never to an excluded name.
import client
import web

const max_redirects = 5

pub data Barred {}

Barred is Shown {
  fn text(self) -> Text { "it redirects to an excluded file" }
}

// How one request in a chain ended. It's `opened` if a 2xx's body has still to be read, and
// `barred` if it wasn't sent because its name is excluded.
type Step = answered(web.SendResult) | opened(web.Call) | barred

fn Step.reply(self) -> web.SendResult {
  match self {
    :answered(reply) => reply
    :opened(call) => :response(call.response)
    :barred => :invalid("its name is excluded")
  }
}

// Returns the last reply in the chain, with its whole body.
pub fn send(
  archive: web.Client,
  excluded: Set<Text>,
  path: Url,
  request: web.Request,
) -> web.SendResult {
  last =
    follow(archive.site, excluded, path, request, (next, hop) => :answered(archive.send(next, hop)))
  match take last {
    :answered(reply) => reply
    :barred => fail Barred {}
    :opened(_) => panic("no call was opened")
  }
}

// Like `send`, for a body that's read as it arrives. It fails with any reply that isn't a 2xx.
pub fn open(archive: web.Client, excluded: Set<Text>, path: Url, request: web.Request) -> web.Call {
  last = follow(archive.site, excluded, path, request, (next, hop) => {
    :opened(archive.open(next, hop) catch reply { return :answered(reply) })
  })

  match take last {
    :opened(call) => call
    :answered(reply) => fail reply
    :barred => fail Barred {}
  }
}

// Returns the last step in the chain. There are two ways to get there, and users can tell them
// apart, so neither can stand in for the other. test/transfer.py has the cases.
fn follow(
  site: web.Site,
  excluded: Set<Text>,
  path: Url,
  request: web.Request,
  call: fn(Url, web.Request) -> Step,
) -> Step {
  if excluded.is_empty() {
    // The whole chain is one call. A retry starts it again, a redirect's own body is ignored, and a
    // query in the site's address is sent only with the first request.
    call(path, web.Request { ..request, max_redirects })
  } else {
    // Each step is a call of its own, so that its name can be checked before it's sent. It has its
    // own tries and the site's query. So a redirect isn't followed if it changes that query, or if
    // its own body is cut off or oversized.
    step_by_step(site, path, request, next => {
      if is_barred(next, path, request.method, excluded) { return :barred }
      call(next, web.Request { ..request, max_redirects: 0 })
    })
  }
}

// Takes a step for `path`, and then for each address that it redirects to, and returns the last.
//
// `with_redirects` is used only to work out those addresses. Its own result won't do, since that
// can't hold an open call, and gives the redirect in place of a step that wasn't sent. Its callback
// can't fail either, so the last step has to come out through a variable.
fn step_by_step(
  site: web.Site,
  path: Url,
  request: web.Request,
  take_step: fn(Url) -> Step,
) -> Step {
  var last = Step.barred
  _ = client.with_redirects(site, path, web.Request { ..request, max_redirects }, (next, _) => {
    last = take_step(next)
    last.reply()
  })

  last
}

// A HEAD downloads nothing, so it may look for its own file in another folder.
fn is_barred(next: Url, first: Url, method: Str, excluded: Set<Text>) -> Bool {
  name = file_name(next)
  excluded.has(name) and not (method == "HEAD" and name == file_name(first))
}

// The name that an address ends with, however it's spelled. A server behind a proxy may decode it
// more than once.
pub fn file_name(url: Str) -> Text {
  var name = last_part(url.cut('?').0.bytes)
  while name.has('%') and name.percent_decode() is some(decoded) { name = last_part(decoded) }
  name.utf8_lossy()
}

fn last_part(path: [u8]) -> List<u8> {
  trimmed = path.trim_chars("/")
  trimmed.cut_last('/').1 else trimmed
}
