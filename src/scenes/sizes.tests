// How much a request may say.
import json
import server/scenarios { Reply }
import ../main { with_server }
import ./bodies { scope_json }
import ./studio { new_studio, Studio }

// Sends something of the largest size that's allowed, and then of one more.
fn expect_limit(field: Str, largest: Size, send: fn(Size) -> Reply) {
  expect send(largest).status() == 201

  refusal = send(largest + 1)
  expect refusal.status() == 400 and refusal.text_at("field") == field
}

fn text_of(size: Size) -> Text { "é".repeat(size) }

test "a title, a description and a region's name each have a limit" with scenarios {
  with_server(() => {
    studio = new_studio()
    expect_limit("title", 200, size => {
      studio.olga.post("/artworks", json.object().put("title", text_of(size)).finish())
    })

    expect_limit("description", 4_000, size => {
      artwork = json.object().put("title", "Harbor").put("description", text_of(size))
      studio.olga.post("/artworks", artwork.finish())
    })

    expect_limit("name", 200, size => studio.add_region(text_of(size)))
  })
}

test "a method, a material and a list of materials each have a limit" with scenarios {
  with_server(() => {
    Studio { path, cora, .. } = new_studio()
    steps = "{path}/steps"
    expect_limit("method", 4_000, size => {
      cora.post(steps, scope_json(["sky"], method: text_of(size)))
    })

    expect_limit("materials[0]", 200, size => {
      cora.post(steps, scope_json(["sky"], materials: [text_of(size)]))
    })

    expect_limit("materials", 50, size => {
      cora.post(steps, scope_json(["sky"], materials: List.filled(size, "water")))
    })
  })
}
