import ./coap { Option }
import ./helpers { request }

fn change_for(line: Str, payload: [u8] = []) -> Change {
  Change.from_request(request(line, payload))
}

test "a device may register, refresh or leave" {
  terms = Terms { base: Base("coap://h/a=b"), lifetime: 4_294_967_295 }
  expect change_for("POST /rd?lt=4294967295&&ep=Lamp&base=coap://h/a=b", "<a>")
    == Change { name: "Lamp", action: :register("<a>", [], terms) }
  expect change_for("POST /rd?ep=a") == Change { name: "a", action: :register("", [], Terms {}) }
  expect change_for("POST /rd/a?lt={"0".repeat(30)}1")
    == Change { name: "a", action: :refresh(Terms { lifetime: 1 }) }
  expect change_for("DELETE /rd/a?", "ignored") == Change { name: "a", action: :leave }
}

test "a registration's other parameters are its labels, in order" {
  labels: List<Label> = [Label("z", "a=b"), Label("eps", "x"), Label("d", "x")]
  expect change_for("POST /rd?z=a=b&ep=a&&eps=x&lt=1&d=x").action
    == :register("", labels, Terms { lifetime: 1 })
}

fn refusal_for(line: Str) -> Refusal? {
  _ = change_for(line) catch refusal { return refusal }
  none
}

test refusal_for {
  "GET /rd?ep=a"                   => :only_post
  "DELETE /rd"                     => :only_post
  "GET /rd/a"                      => :only_post_or_delete
  "PUT /rd/.."                     => :only_post_or_delete
  "POST /rd/a/"                    => :wrong_path
  "POST /rd"                       => :no_name
  "POST /rd?ep"                    => :no_value
  "POST /rd?ep="                   => :bad_name
  "POST /rd/"                      => :bad_name
  "DELETE /rd/.."                  => :bad_name
  "POST /rd?ep=a&ep=a"             => :repeated_parameter
  "POST /rd/a?lt=1&lt=1"           => :repeated_parameter
  "POST /rd/a?base=a://h&base"     => :repeated_parameter
  "POST /rd?ep=a&d=1&e=1&d=1"      => :repeated_parameter
  "POST /rd?EP=a"                  => :no_name
  "POST /rd?ep=a&EP=a"             => :bad_label_name
  "POST /rd?ep=a&=b"               => :bad_label_name
  "POST /rd?ep=a&room"             => :no_value
  "POST /rd?ep=a&room="            => :bad_label_value
  "POST /rd?ep=a&href=a:b"         => :reserved_label
  "POST /rd?ep=a&anchor=hall"      => :bad_anchor
  "POST /rd/a?room=hall"           => :unknown_parameter
  "DELETE /rd/a?room=hall"         => :unknown_parameter
  "POST /rd/a?ep=a"                => :unknown_parameter
  "DELETE /rd/a?lt=1"              => :unknown_parameter
  "POST /rd/a?lt="                 => :bad_lifetime
  "POST /rd/a?lt=0"                => :bad_lifetime
  "POST /rd/a?lt=+1"               => :bad_lifetime
  "POST /rd/a?lt=4294967296"       => :bad_lifetime
  "POST /rd/a?lt={"9".repeat(30)}" => :bad_lifetime
  "POST /rd/a?base="               => :bad_base
  "POST /rd/a?base=/v3/"           => :bad_base
  "POST /rd/a?base=coap://h/>,<a:" => :bad_base
}

test "the first fault counts, taking `ep`, `base` and `lt` in that order, and then each label" {
  expect refusal_for("POST /rd?Room=a&lt=0&base=&ep=") == :bad_name
  expect refusal_for("POST /rd?Room=a&lt=0&base=&ep=a") == :bad_base
  expect refusal_for("POST /rd?Room=a&lt=0&ep=a") == :bad_lifetime
  expect refusal_for("POST /rd?ep&ep=a") == :repeated_parameter
  expect refusal_for("POST /rd?ep=a&room&room=a") == :no_value
  expect refusal_for("POST /rd?ep=a&room=a&room") == :repeated_parameter
}

expect change_for("POST /rd/a", " ") fails :refresh_with_payload
expect change_for("POST /rd?ep=a", ['#', 0xff]) fails :bad_links

fn with_format(line: Str, format: [u8]) -> Change {
  Change.from_request(request(line, options: [Option { number: 12, value: format }]))
}

test "a registration's Content-Format has to be 40" {
  expect with_format("POST /rd?ep=a", [40]) succeeds
  expect with_format("POST /rd?ep=a", [0, 40]) succeeds
  expect with_format("POST /rd?ep=a", []) fails :wrong_content_format
  expect with_format("POST /rd?ep=a", [1, 0, 0, 0, 40]) fails :wrong_content_format
  expect with_format("POST /rd", [41]) fails :wrong_content_format
  expect with_format("POST /rd/a", []) succeeds
}
