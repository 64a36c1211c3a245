// What a station sends besides its call sign.

import ../definitions/notation { is_shown_as, zone_up_to }
import ./place { Area, parse_cq_zone, parse_itu_zone }

// What the rules can ask a station to send.
pub type Kind = cq_zone | itu_zone | list(Size)

pub fn Kind.area(self) -> Area {
  match self {
    :cq_zone => :cq_zone
    :itu_zone => :itu_zone
    :list(list) => :list(list)
  }
}

// `value` is the number of the zone, or of the list's value.
pub data Exchange { kind: Kind, value: Int }

// What became of a contact's exchange. `missing` is a blank that no earlier contact could fill.
pub type ExchangeStatus = not_asked | missing | given(Exchange) | remembered(Exchange)

// Returns the exchange that the contact is scored by.
pub fn ExchangeStatus.used(self) -> Exchange? {
  match self {
    :given(exchange) | :remembered(exchange) => exchange
    :not_asked | :missing => none
  }
}

// One way to write a value from a list, in upper case.
pub data Spelling { list: Size, text: List<u8> }

// The values of all of a contest's lists. A value's number is its position in `names`.
pub type Values {
  pub readonly names: List<Text> = [],
  pub readonly numbers: Map<Spelling, Size> = Map(),
}
  claim every _, number in @numbers { number < @names.size }

pub fn Values.new() -> Values { Values {} }

pub data SpelledTwice { text: Text }

// Adds a value to a list. It's shown by `name`, which should be one of its spellings.
pub fn Values.add(edit self, list: Size, name: Str, spellings: [Str]) fails SpelledTwice {
  number = @names.size
  @names.push(name.upper_ascii())
  for text in spellings {
    spelling = Spelling { list, text: text.bytes.upper_ascii() }
    if @numbers.has(spelling) { fail SpelledTwice { text } }
    @numbers.put(spelling, number)
  }
}

pub fn is_blank(sent: [u8]) -> Bool { sent.trim().is_empty() }

// Returns none unless the text is of this kind. Its case and the space around it don't matter.
pub fn Values.parse(self, sent: [u8], kind: Kind) -> Exchange? {
  claim if result is some(exchange) { exchange.kind == kind and @knows(exchange) }
  claim result?.value == match kind {
    :cq_zone => zone_up_to(40, sent.trim())
    :itu_zone => zone_up_to(90, sent.trim())
    :list(list) => @numbers.get(Spelling { list, text: sent.trim().map(c => c.upper_ascii()) })
  }

  text = sent.trim()
  value: Int = match kind {
    :cq_zone => try parse_cq_zone(text)
    :itu_zone => try parse_itu_zone(text)
    :list(list) => try @numbers.get(Spelling { list, text: text.upper_ascii() })
  }

  Exchange { kind, value }
}

pub fn Values.show(self, exchange: Exchange) -> Text {
  proved require @knows(exchange)

  claim is_shown_as(self, exchange, result)

  if exchange.kind is :list(_) { @names[exchange.value] } else { "{exchange.value}" }
}

// Whether `show` has a name for this exchange.
pub spec fn Values.knows(self, exchange: Exchange) -> Bool {
  not exchange.kind is :list(_) or 0 <= exchange.value < @names.size
}
