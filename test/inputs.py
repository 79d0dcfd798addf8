# What the scripts share: drawing a grid, writing the two input files, and the command for them.
import json
import os


def draw(width, height, label_at):
    return [[label_at(x, y) for x in range(width)] for y in range(height)]


# In the order of their first cells.
def labels_in(rows):
    return list(dict.fromkeys(label for row in rows for label in row))


# Unless the fields say otherwise, a label that begins with a capital is essential.
def region(label, **fields):
    return {"label": label, "color": "gray", "importance": 1, "essential": label[0].isupper(), **fields}


# Returns the command that converts the picture into the folder `name`. `embosser` has its file's fields.
def write_inputs(name, regions, rows, **embosser):
    picture_path, embosser_path = f"{name}-picture.json", f"{name}-embosser.json"
    with open(picture_path, "w") as file:
        json.dump({"regions": regions, "grid": [" ".join(row) for row in rows]}, file)
    with open(embosser_path, "w") as file:
        json.dump(embosser, file)
    return [os.environ["PROGRAM"], picture_path, "-e", embosser_path, "-o", name]
