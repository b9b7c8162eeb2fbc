"""The Python side of url_parser.stet."""
import re
from functools import lru_cache
from urllib.parse import SplitResult, parse_qsl, quote, urlsplit

from stet import Answer, Parameter, Parts

# Carries bytes that aren't UTF-8 through decoding. By default, %FE and %FF would become the same.
KEEP_BYTES = "surrogateescape"
CONTROL_CHARACTER = re.compile(r"[\x00-\x1f]")
HOST_AND_PORT = re.compile(r"(?P<host>\[[^\[\]]+\]|[^\[\]:]+)(:[0-9]*)?")


@lru_cache(maxsize=4096)  # Most addresses are on a site that has come up before.
def site_of(scheme, netloc):
    url = SplitResult(scheme, netloc, path="", query="", fragment="")
    port = url.port
    if not url.scheme or not url.hostname:
        raise ValueError("it needs a scheme and a host, as in https://example.org/")

    # url.hostname gives different hosts one name. It drops brackets and whatever is around them,
    # and its lower case can be another domain's, as when it makes a capital sigma a final one.
    written = HOST_AND_PORT.fullmatch(url.netloc.rpartition("@")[2])
    if not written:
        raise ValueError("brackets have to enclose its whole host")
    name, percent, zone = written["host"].partition("%")
    host = name.encode().lower().decode() + percent + zone
    return f"{url.scheme}://{host}" if port is None else f"{url.scheme}://{host}:{port}"


def parameters_of(query):
    # parse_qsl skips empty pieces, as in "a&&b", and doesn't say how the others were spelled.
    decoded = iter(parse_qsl(query, keep_blank_values=True, errors=KEEP_BYTES))
    parameters = []
    for text in query.split("&"):
        name, value = next(decoded) if text else ("", "")
        standard_name = quote(name, safe="[]", errors=KEEP_BYTES)
        parameters.append(Parameter(text, standard_name, value.encode(errors=KEEP_BYTES)))
    return parameters


def parts_of(address):
    # urlsplit would silently delete some of these, and so make different addresses the same.
    if CONTROL_CHARACTER.search(address):
        raise ValueError("it has a control character")
    url = urlsplit(address)

    # urlsplit can't tell an empty query or fragment from none, and urlunsplit respells the rest.
    fragment = f"#{url.fragment}" if "#" in address else ""
    base, question_mark, _ = address.removesuffix(fragment).partition("?")
    parameters = parameters_of(url.query) if question_mark else []
    return Parts(site_of(url.scheme, url.netloc), base, parameters, fragment)


def answer_for(address):
    try:
        return Answer.parts(parts_of(address))
    except ValueError as error:
        return Answer.refused(str(error))


def split(addresses):
    return [answer_for(address) for address in addresses]
