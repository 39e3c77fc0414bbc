#!/usr/bin/env python3
"""Recovers a 7680x4320 sheet of banners, each of which has to come out as one does by itself."""
import json
import os
import subprocess

import banner


def recover(folder, across, down):
    banner.save(across, down)
    command = [os.environ["PROGRAM"], "-o", folder, *banner.OPERANDS]
    subprocess.run(command, check=True, stdout=subprocess.DEVNULL)
    with open(folder + "/layers.json") as file:
        manifest = json.load(file)
    pictures = []
    for layer in manifest["layers"]:
        with open(folder + "/" + layer["file"], "rb") as file:
            pictures.append(file.read())
    return manifest["pixels"], pictures


counts, pictures = recover("one", 1, 1)
sheet_counts, sheet_pictures = recover("sheet", 16, 27)
assert sheet_counts == {mark: 16 * 27 * count for mark, count in counts.items()}, sheet_counts
assert sorted(sheet_pictures) == sorted(16 * 27 * pictures)
