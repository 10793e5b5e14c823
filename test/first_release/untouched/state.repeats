АгzA╥иоl#н╠2збFXВ6л≥╙?╣хжo▒ pыpф:о