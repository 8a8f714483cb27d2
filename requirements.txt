# files: legacy/recurring.py
