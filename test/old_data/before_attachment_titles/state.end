
377912273 6742 11 2 4779
