#!/usr/bin/env python3
"""Has Chromium show the built program's pieces as images, in frames as large as a screen."""
from browser import skip_without_chromium
from checks import check_frame, run_all
from pages import as_image, held_at
from program import run


def image_checks():
    """Shows images on a wide screen, on a tall one and as a banner, and one with the most repeats."""
    for arguments, frame, size in [
        ("--seed 1", (1920, 1080), (1620, 1080)),
        ("--seed 7", (1080, 1920), (1080, 720)),
        ("--seed 8 --repeats 2", (1300, 500), (750, 500)),
        ("--seed 18446744073709551615 --repeats 16", (480, 500), (480, 320)),
    ]:
        yield check_frame, arguments, held_at(run(arguments), 0), as_image, frame, size


if __name__ == "__main__":
    skip_without_chromium()
    run_all(image_checks())
