#!/usr/bin/env python3
"""Recovers an 11520x6560 sheet of banners, each of which has to come out as one does by itself."""
import banner
import program


def recover(folder, across, down):
    banner.save(across, down)
    output = program.recover(*banner.OPERANDS, folder=folder)
    manifest, files = output.manifest(), output.files()
    return manifest["pixels"], [files[layer["file"]] for layer in manifest["layers"]]


counts, pictures = recover("one", 1, 1)
sheet_counts, sheet_pictures = recover("sheet", 24, 41)
assert sheet_counts == {mark: 24 * 41 * count for mark, count in counts.items()}, sheet_counts
assert sorted(sheet_pictures) == sorted(24 * 41 * pictures)
