вЭs	їЌ­Пєєfєч•*~§ЧetјDqДU4ТћЙ