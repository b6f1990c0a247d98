// Which requests have to be served, for claims to use. The numbers are written out as RFC 7252 and
// RFC 7959 give them, so that a slip in the code's tables can't change these too.
import ./coap { Message, Option }
import ./filter { Filter }
import ./wire

// It's a GET of /.well-known/core that accepts link-format, and isn't meant for a proxy.
pub spec fn asks_for_links(request: Message) -> Bool {
  request.header.code == 0x01
    and wire.values(request, 11) == [".well-known", "core"]
    and (wire.number_in(request, 17) else 40) == 40
    and (every option in request.options { option.number is not 35 | 39 })
    and has_supported_options(request)
}

pub spec fn has_supported_options(request: Message) -> Bool {
  every option in request.options { is_supported(option, request) }
}

spec fn is_supported(option: Option, request: Message) -> Bool {
  size = option.value.size
  is_alone = request.options.count(other => other.number == option.number) == 1
  match option.number {
    3 | 39 => is_alone and 1 <= size <= 255  // Uri-Host and Proxy-Scheme
    7 | 17 => is_alone and size <= 2         // Uri-Port and Accept
    11 | 15 => size <= 255                   // Uri-Path and Uri-Query
    23 => is_alone and size <= 3             // Block2
    35 => is_alone and 1 <= size <= 1034     // Proxy-Uri
    else => option.number % 2 == 0
  }
}

pub spec fn queries(request: Message) -> [List<u8>] {
  wire.values(request, 15).filter(query => not query.is_empty())
}

pub spec fn has_valid_query(request: Message) -> Bool {
  queries(request).size <= 32 and every query in queries(request) { not query.starts_with("=") }
}

// There's one filter for each part of the query, so none is dropped.
pub spec fn are_filters_of(filters: [Filter], request: Message) -> Bool {
  filters.size == queries(request).size
    and every i in 0..filters.size { filter.spells(queries(request)[i], filters[i]) }
}

// The value of Block2. Leaving it out asks for the first 1,024 bytes.
pub spec fn asked_block(request: Message) -> Int { wire.number_in(request, 23) else 6 }
