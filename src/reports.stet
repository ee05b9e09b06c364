// Limits for the routes that may go through all of the stored usage. They give way to the
// gateway when the server is busy.
import server/http

pub const options = http.Options { cpu: 60s, time_limit: 120s, memory: 2 << 30, priority: :low }
