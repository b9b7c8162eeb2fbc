"""The Python side of url_parser.stet."""
import re
from urllib.parse import parse_qsl, quote, urlsplit

from stet import Answer, Parameter, Parts

# Carries bytes that aren't UTF-8 through decoding. By default, %FE and %FF would become the same.
KEEP_BYTES = "surrogateescape"
CONTROL_CHARACTER = re.compile(r"[\x00-\x1f]")


def site_of(url):
    host, port = url.hostname, url.port
    if not url.scheme or not host:
        raise ValueError("it needs a scheme and a host, as in https://example.org/")
    if ":" in host:
        host = f"[{host}]"
    return f"{url.scheme}://{host}" if port is None else f"{url.scheme}://{host}:{port}"


def parameters_of(query):
    # parse_qsl skips empty pieces, as in "a&&b", and doesn't say how the others were spelled.
    decoded = iter(parse_qsl(query, keep_blank_values=True, errors=KEEP_BYTES))
    parameters = []
    for text in query.split("&"):
        name, value = next(decoded) if text else ("", "")
        standard_name = quote(name, safe="[]", errors=KEEP_BYTES)
        parameters.append(Parameter(text, standard_name, value.encode(errors=KEEP_BYTES)))
    return parameters


def parts_of(address):
    # urlsplit would silently delete some of these, and so make different addresses the same.
    if CONTROL_CHARACTER.search(address):
        raise ValueError("it has a control character")
    url = urlsplit(address)

    # urlsplit can't tell an empty query or fragment from none, and urlunsplit respells the rest.
    fragment = f"#{url.fragment}" if "#" in address else ""
    base, question_mark, _ = address.removesuffix(fragment).partition("?")
    parameters = parameters_of(url.query) if question_mark else []
    return Parts(site_of(url), base, parameters, fragment)


def answer_for(address):
    try:
        return Answer.parts(parts_of(address))
    except ValueError as error:
        return Answer.refused(str(error))


def split(addresses):
    return [answer_for(address) for address in addresses]
