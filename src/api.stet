// The calls to one library's server. README.md describes the API.
import web
import client/credential_file
import ./accounts { Account }

pub type Api { client: web.Client }

const timeout = 30s

// The token is only ever sent to `url`.
pub fn Api.new(url: Url, token_file: Path) -> Api {
  auth = credential_file.read(token_file, url, :bearer)
  Api { client: web.Client { site: web.site(url), auth, timeout } }
}

// Only reads are retried here.
fn Api.reader(self) -> web.Client {
  retry = web.Retry { max_attempts: 3, first_delay: 1s, statuses: [429, 500, 502, 503, 504] }
  web.Client { ..@client, retry }
}

pub fn Api.account(self) -> Account { @reader().get_json<Account>("/account") }
