"""check_outputs.py PICTURE STEPS SHOULDER_LIMIT ELBOW_LIMIT

Reads the program's two files as another program would.
"""
import struct
import sys
import zlib


def check_picture(path):
    data = open(path, "rb").read()
    assert data[:8] == b"\x89PNG\r\n\x1a\n"
    chunks, at = {}, 8
    while at < len(data):
        (size,) = struct.unpack_from(">I", data, at)
        chunk = data[at + 4 : at + 8 + size]
        assert struct.unpack_from(">I", data, at + 8 + size) == (zlib.crc32(chunk),)
        chunks[chunk[:4]] = chunk[4:]
        at += 12 + size

    assert list(chunks) == [b"IHDR", b"PLTE", b"IDAT", b"IEND"]
    assert struct.unpack(">IIBBBBB", chunks[b"IHDR"]) == (880, 880, 8, 3, 0, 0, 0)
    assert len(chunks[b"PLTE"]) == 3 * 256
    assert len(zlib.decompress(chunks[b"IDAT"])) == 880 * 881


def check_steps(path, limits):
    lines = open(path)
    assert next(lines) == "microseconds shoulder elbow\n"
    last_step = [0, 0]
    for line in lines:
        time, *steps = map(int, line.split())
        assert any(steps), line
        for joint, step in enumerate(steps):
            if step != 0:
                microseconds = time - last_step[joint]
                assert abs(step) * 360_000_000 <= limits[joint] * microseconds * 12_800, line
                last_step[joint] = time

    assert all(last_step)


check_picture(sys.argv[1])
check_steps(sys.argv[2], [int(limit) for limit in sys.argv[3:5]])
