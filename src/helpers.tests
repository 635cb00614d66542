// Helpers for the tests that call the server.
import server/scenarios { TestClient, anonymous, as_user }

pub fn sign_up(name: Str) -> TestClient {
  as_user(name).with_login(anonymous().post("/join", "name={name}&password={name}+password", :form))
}

// Returns the body that creates a contest with a cutoff of 2020-06-01 and a pot of 900.
pub fn descaler() -> Text {
  `{"title":"Descaler","patent_claim":"A descaler of 2 to 5 wt% citric acid, and xanthan gum.",`
    + `"cutoff":"2020-06-01","pot":900,"features":[`
    + `{"name":"acid","description":"citric acid"},`
    + `{"name":"amount","description":"the amount of acid","range":{"unit":"wt%","min":2,"max":5}},`
    + `{"name":"gum","description":"xanthan gum"}]}`
}
