// Limits for the routes that may go through all of the stored usage.
import server/http

pub const options = http.Options { cpu: 60s, time_limit: 120s, memory: 2 << 30 }
