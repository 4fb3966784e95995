expect "{RecordingError.overflow}".contains("overflows an F64")
