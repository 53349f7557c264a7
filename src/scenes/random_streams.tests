// Compares the server's replies with the plain model's, after each chunk of a random stream.
import random
import server/scenarios
import ../bench { pack }
import ../model
import ./client { feed, pour, save_layout, send, with_recording }

with scenarios

test "the server agrees with a plain model, and a reader who polls sees values only added" (
  seed: u32,
) {
  var rng = random.new(seed)
  expect_to_agree_as_it_is_fed(model.random_design(edit rng), edit rng)
}

test "the server agrees with the model on layouts with a counter and slow measurements" (
  seed: u32,
) {
  var rng = random.new(seed)
  expect_to_agree_as_it_is_fed(model.random_counted_design(edit rng), edit rng)
}

test "the server agrees with the model on long frames, and subframes that are sent again" (
  seed: u32,
) {
  var rng = random.new(seed)
  expect_to_agree_as_it_is_fed(model.random_long_design(edit rng), edit rng)
}

fn expect_to_agree_as_it_is_fed(design: model.Design, edit rng: random.Rng) {
  bits = design.random_stream(edit rng)
  whole = design.analyze(bits).closed()
  correction = design.random_correction(edit rng)
  with_recording(design.text(), () => {
    save_layout("other", correction.text())
    expect feed("bench", 0, []) == ""
    var fed = 0
    for chunk in pack(bits).chunks(bits.size / 50 + rng.below(20)) {
      expect pour("bench", chunk) == ""
      fed += 8 * chunk.size
      so_far = design.analyze(bits[..fed])
      expect_agreement(so_far, edit rng)
      expect whole.values().starts_with(so_far.values().cut_text("OK").0)
      expect_rereads_to_agree(so_far, correction, edit rng)
    }

    expect send("engineer", "CLOSE flight") == whole.status("own")
    expect_rereads_to_agree(whole, correction, edit rng)
    expect_agreement(whole, edit rng)
  })
}

fn expect_agreement(analysis: model.Analysis, edit rng: random.Rng) {
  expect send("reader", "STATUS flight") == analysis.status("own")
  expect send("reader", "GAPS flight") == analysis.map()
  expect send("reader", "READ flight *") == analysis.values()
  for _ in 0..3 {
    query = analysis.random_query(edit rng)
    expect send("reader", "READ flight {query.text()}") == analysis.values(query)
  }
}

fn expect_rereads_to_agree(analysis: model.Analysis, other: model.Design, edit rng: random.Rng) {
  own_query = analysis.random_query(edit rng)
  expect send("reader", "REREAD flight own {own_query.text()}") == analysis.values(own_query)
  expect send("reader", "REREAD flight other *") == analysis.reread(other)
  query = analysis.seen_by(other).random_query(edit rng)
  expect send("reader", "REREAD flight other {query.text()}") == analysis.reread(other, query)
}
