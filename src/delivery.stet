// Gets the list to the volunteers: on standard output, in a file, and at their own address.
import io
import json
import web

// A list has its date in it, so they get one each day, and another if it changes. If a reply is
// lost they may get one twice, which is better than not at all.
fn post_if_new(folder: Path, list: Str, url: Url) {
  claim before io.save(_, _) { web.Client.request returned _ }

  // Nothing keeps the list from being sent, but knowing that they have it.
  claim web.Client.request called
    or web.site failed _
    or (last io.read(_) returned had and had == list.bytes)

  file: Path = "{folder}/state/delivered.txt"
  is_delivered = (io.read(file) == list.bytes) catch _ { false }
  if is_delivered { return }

  body = json.object().put("text", list).finish()
  call = web.Request { method: "POST", body: :json(body), status_only: true }
  _ = web.Client { site: web.site(url), timeout: 30s }.request("/", call)
  io.save(file, list)
}

// Tries each way whatever happens to the others, and returns whether all of them worked.
pub fn deliver(folder: Path, list: Str, volunteers: Url?) -> Bool {
  var went_well = true
  io.save("{folder}/state/list.txt", list) catch e {
    Log.line("can't save the list: {e}")
    went_well = false
  }

  if volunteers is some(url) {
    post_if_new(folder, list, url) catch e {
      Log.line("the volunteers may not have the list: {e}")
      went_well = false
    }
  }

  io.write_stdout(list) catch e {
    Log.line("can't print the list: {e}")
    went_well = false
  }

  went_well
}
