#!/usr/bin/env python3
"""Recovers an 11520x6560 sheet of banners, each of which has to come out as one does by itself."""
import json
import os
import subprocess

import banner


def recover(folder, across, down):
    banner.save(across, down)
    command = [os.environ["PROGRAM"], "-o", folder, *banner.OPERANDS]
    subprocess.run(command, check=True, stdout=subprocess.DEVNULL)
    with open(folder + "/layers.json") as file:
        manifest = json.load(file)
    pictures = []
    for layer in manifest["layers"]:
        with open(folder + "/" + layer["file"], "rb") as file:
            pictures.append(file.read())
    return manifest["pixels"], pictures


counts, pictures = recover("one", 1, 1)
sheet_counts, sheet_pictures = recover("sheet", 24, 41)
assert sheet_counts == {mark: 24 * 41 * count for mark, count in counts.items()}, sheet_counts
assert sorted(sheet_pictures) == sorted(24 * 41 * pictures)
