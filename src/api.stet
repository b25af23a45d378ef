// The calls to one library's server. README.md describes the API.
import error
import json { Json }
import web
import client/credential_file
import ./accounts { Account, Answer, Change }

// The token is only ever sent to `url`. It's read for each call, so that it can be replaced.
pub data Api { url: Url, token_file: Path }

const timeout = 30s

fn Api.client(self) -> web.Client {
  auth = credential_file.read(@token_file, @url, :bearer)
  web.Client { site: web.site(@url), auth, timeout }
}

// Only reads are retried here.
fn Api.reader(self) -> web.Client {
  retry = web.Retry { max_attempts: 3, first_delay: 1s, statuses: [429, 500, 502, 503, 504] }
  web.Client { ..@client(), retry }
}

pub fn Api.account(self) -> Account { @reader().get_json<Account>("/account") }

data Stock is Json { available: Size }

// How many copies of an edition are on the shelf, and not yet promised to anyone.
pub fn Api.available(self, edition: Str) -> Size {
  stock = @reader().get_json<Stock>(
    "/stock?edition={edition}"
  ) catch error.Error { cause: :missing, .. } {
    return 0
  }

  stock.available
}

fn Api.post(self, path: Url, field: Str, value: Str) -> web.SendResult {
  body = json.object().put(field, value).finish()
  @client().send(path, web.Request { method: "POST", body: :json(body), status_only: true })
}

// Sends a change once. Even an error may hide a change that was made, so only a 409 is a refusal.
pub fn Api.send(self, change: Change) -> Answer {
  reply = match change {
    :renew(loan) => @post("/renewals", "loan", loan)
    :request(edition) => @post("/requests", "edition", edition)
    :cancel(request) => @post("/cancellations", "request", request)
  } catch e {
    Log.line("a call to a library wasn't sent: {e}")
    return :unanswered
  }

  match reply.status() {
    some(200..=299) => :done
    some(409) => :refused
    else => :unanswered
  }
}
