# files: legacy/meter.py
