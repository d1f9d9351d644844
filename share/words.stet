// Wording that the server and the page both use.

pub const app_name = "Routes Together"
