import ./helpers { rule, rulebook }

const morning = Time { day: 0, minute: 540 }

fn letter_to(to: Person) -> Draft { Draft { to, body: "May we keep bees?" } }
fn forward_to(to: Person) -> Draft { Draft { to, kind: :forward("Yours?"), body: "" } }

fn Post.route(self) -> List<(Person, Person, Fate)> {
  @messages.map(message => (message.from, message.to, message.fate))
}

test "a rule answers at once, and its answer is what's left to deal with" {
  var post = Post([rulebook([rule(:approve, from: :press), rule(:decline, words: ["bees"])])])
  expect post.write_in(:city, 0, "Roof", letter_to(:you), morning) == 1
  expect post.route() == [(:city, :you, :handled(1)), (:you, :city, :delivered)]
  expect post.messages[1].kind == :answer(:no) and post.messages[1].body == "Noted."
}

test "mail that no rule matches gets the out-of-office reply" {
  var post = Post([rulebook([])])
  _ = post.write_in(:city, 0, "Roof", letter_to(:you), morning)
  expect post.route() == [(:city, :you, :unmatched), (:you, :city, :delivered)]
  expect post.messages[1].body == "I'm out of the office, and back on the nineteenth."
}

test "each day's mail goes by that day's rules" {
  var post = Post([rulebook([rule(:approve)]), rulebook([rule(:stall)])])
  _ = post.write_in(:city, 0, "Roof", letter_to(:you), morning)
  _ = post.write_in(:city, 0, "Roof", letter_to(:you), Time { day: 1, minute: 0 })
  expect post.received_by(:city).map(message => message.kind) == [:answer(:yes), :answer(:later)]
}

test "a forward that comes back to you stops, and isn't forwarded again" {
  var post = Post([rulebook([rule(:forward(:wen))])])
  expect post.write_in(:city, 0, "Roof", letter_to(:you), morning) == 1
  expect post.act_on(1, forward_to(:you), morning) is none
  expect post.route()
    == [(:city, :you, :handled(0)), (:you, :wen, :delivered), (:wen, :you, :circled)]
  expect post.messages.all(message => message.body == "May we keep bees?")
}

test "a circle can close on a colleague, even by your own rule" {
  var post = Post([rulebook([rule(:forward(:noor))])])
  expect post.write_in(:city, 0, "Roof", letter_to(:noor), morning) == 0
  expect post.act_on(0, forward_to(:you), morning) is none
  expect post.route()
    == [(:city, :noor, :delivered), (:noor, :you, :handled(0)), (:you, :noor, :circled)]
  expect post.received_by(:noor).size == 1
}

test "a new message with the same words isn't a circle" {
  var post = Post([rulebook([])])
  _ = post.write_in(:city, 0, "Roof", letter_to(:gus), morning)
  expect post.write_in(:city, 0, "Roof", letter_to(:gus), morning) == 1
}

test "an inbox has all that got through to one person, in order" {
  var post = Post([rulebook([rule(:forward(:wen), from: :city)])])
  _ = post.write_in(:city, 0, "Roof", letter_to(:you), morning)
  _ = post.act_on(1, forward_to(:you), morning)
  _ = post.write_in(:press, 1, "Hives", letter_to(:you), morning)
  expect post.received_by(:you).map(it => (it.from, it.fate))
    == [(:city, :handled(0)), (:press, :unmatched)]
  expect post.received_by(:wen) == [post.messages[1]]
  expect post.received_by(:odile).is_empty()
}
