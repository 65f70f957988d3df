import server/scenarios
import /src/scene { refusal, sign_up, try_sign_up, with_server }

with scenarios

test "nobody joins under a member's name in full-width forms, or the other way around" {
  with_server(() => {
    expect try_sign_up("ａｄｍｉｎ").status() == 409
    expect refusal(try_sign_up("ＡＤｍin")) == (409, "taken")

    lin = sign_up("ｌｉｎ")
    expect scene.log_in("ｌｉｎ").id == lin.id
    expect lin.client.get("/members/{lin.id}").text_at("name") == "ｌｉｎ"
    expect refusal(try_sign_up("Lin")) == (409, "taken")
  })
}
