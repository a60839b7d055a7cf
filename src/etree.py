"""The Python side of etree.stet. It parses XML, and knows nothing about music."""
import os
import zipfile
import zlib
from xml.etree import ElementTree

from stet import Node, ParseProblem

CHUNK_BYTES = 1 << 20


class Flattener:
    """A parser target that lists the elements in document order."""

    def __init__(self, max_elements, max_bytes):
        self.elements = []
        self.open_texts = []
        self.max_elements = max_elements
        self.room = max_bytes

    def spend(self, size):
        # Entities can make the text much longer than the file.
        self.room -= size
        if self.room < 0:
            raise ParseProblem.too_large()

    def start(self, tag, attributes):
        if len(self.elements) == self.max_elements:
            raise ParseProblem.too_large()
        pairs = list(attributes.items())
        self.spend(len(tag) + sum(len(name) + len(value) for name, value in pairs))
        text = []
        self.elements.append((len(self.open_texts), tag, pairs, text))
        self.open_texts.append(text)

    def data(self, text):
        self.spend(len(text))
        self.open_texts[-1].append(text)

    def end(self, _tag):
        self.open_texts.pop()

    def close(self):
        return [Node(depth, tag, pairs, "".join(text).strip()) for depth, tag, pairs, text in self.elements]


def parse_stream(stream, max_elements, max_bytes):
    parser = ElementTree.XMLParser(target=Flattener(max_elements, max_bytes))
    size = 0
    while chunk := stream.read(CHUNK_BYTES):
        size += len(chunk)
        if size > max_bytes:
            raise ParseProblem.too_large()
        parser.feed(chunk)
    return parser.close()


def parse_archive(file, max_elements, max_bytes):
    """A compressed score is a zip, whose container.xml names the file that has the music."""
    with zipfile.ZipFile(file) as archive:
        container = parse_stream(open_member(archive, "META-INF/container.xml"), max_elements, max_bytes)
        names = [dict(node.attributes).get("full-path") for node in container if node.tag.endswith("rootfile")]
        if not names:
            raise ParseProblem.unreadable("the archive doesn't name a score")
        return parse_stream(open_member(archive, names[0]), max_elements, max_bytes)


def open_member(archive, name):
    # zipfile unpacks the other methods with no limit on size, and MusicXML doesn't use them.
    if archive.getinfo(name).compress_type not in (zipfile.ZIP_STORED, zipfile.ZIP_DEFLATED):
        raise ParseProblem.unreadable("the archive isn't compressed with deflate")
    return archive.open(name)


def parse(folder, name, max_elements, max_bytes):
    try:
        with open(os.path.join(folder, name), "rb") as file:
            read = parse_archive if file.peek(2).startswith(b"PK") else parse_stream
            return read(file, max_elements, max_bytes)
    except PermissionError:
        raise ParseProblem.unreadable("it's outside the score folder, or may not be read")
    except OSError as error:
        raise ParseProblem.unreadable((error.strerror or str(error)).lower())
    except (zipfile.BadZipFile, zlib.error, KeyError, EOFError, RuntimeError) as error:
        raise ParseProblem.unreadable(f"it isn't a usable .mxl archive: {error}")
    except (ElementTree.ParseError, LookupError, ValueError) as error:
        raise ParseProblem.unreadable(f"it isn't well-formed XML: {error}")
