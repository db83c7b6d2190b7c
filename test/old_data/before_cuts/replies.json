{
"/libraries/06649353ca49401d7e2b206b20649f8e/takes": {"items": [{"id": "06649353ca54f89d141327c9edcd6852", "line": {"id": "06649353ca5110c26b5154d5370ee4af", "text": "가치", "pronunciation": "가치", "syllables": 2, "sounds": [{"position": 0, "sound": "ㄱ", "syllable": "가"}, {"position": 1, "sound": "ㅏ", "syllable": "가"}, {"position": 2, "sound": "ㅊ", "syllable": "치"}, {"position": 3, "sound": "ㅣ", "syllable": "치"}]}, "pitch": "A3", "mood": "calm", "is_demanding": false, "started_at": "2027-01-08T18:43:09.003Z", "review": {"recording": "a.wav", "parts": [{"verdict": "accepted", "first_sound": 0, "last_sound": 3, "start_ms": 0, "end_ms": 1000}]}}, {"id": "06649353ca60b0521dfea009ab4b6b0e", "line": {"id": "06649353ca51117bd59cb6adb7c5c0e2", "text": "가가", "pronunciation": "가가", "syllables": 2, "sounds": [{"position": 0, "sound": "ㄱ", "syllable": "가"}, {"position": 1, "sound": "ㅏ", "syllable": "가"}, {"position": 2, "sound": "ㄱ", "syllable": "가"}, {"position": 3, "sound": "ㅏ", "syllable": "가"}]}, "pitch": "A3", "mood": "calm", "is_demanding": false, "started_at": "2027-01-08T18:43:09.006Z", "review": {"recording": "b.wav", "parts": [{"verdict": "accepted", "first_sound": 0, "last_sound": 3, "start_ms": 0, "end_ms": 900}]}}, {"id": "06649353ca688013f86865898f855633", "line": {"id": "06649353ca51117bd59cb6adb7c5c0e2", "text": "가가", "pronunciation": "가가", "syllables": 2, "sounds": [{"position": 0, "sound": "ㄱ", "syllable": "가"}, {"position": 1, "sound": "ㅏ", "syllable": "가"}, {"position": 2, "sound": "ㄱ", "syllable": "가"}, {"position": 3, "sound": "ㅏ", "syllable": "가"}]}, "pitch": "A3", "mood": "sad", "is_demanding": false, "started_at": "2027-01-08T18:43:09.008Z"}], "next": null},
"/libraries/06649353ca49401d7e2b206b20649f8e/index": {"items": [{"take_id": "06649353ca54f89d141327c9edcd6852", "recording": "a.wav", "line_id": "06649353ca5110c26b5154d5370ee4af", "pronunciation": "가치", "pitch": "A3", "mood": "calm", "transitions": [{"transition": "ㄱ>ㅏ", "position": 0, "start_ms": 0, "end_ms": 1000}, {"transition": "ㅏ>ㅊ", "position": 1, "start_ms": 0, "end_ms": 1000}, {"transition": "ㅊ>ㅣ", "position": 2, "start_ms": 0, "end_ms": 1000}]}, {"take_id": "06649353ca60b0521dfea009ab4b6b0e", "recording": "b.wav", "line_id": "06649353ca51117bd59cb6adb7c5c0e2", "pronunciation": "가가", "pitch": "A3", "mood": "calm", "transitions": [{"transition": "ㄱ>ㅏ", "position": 0, "start_ms": 0, "end_ms": 900}, {"transition": "ㅏ>ㄱ", "position": 1, "start_ms": 0, "end_ms": 900}, {"transition": "ㄱ>ㅏ", "position": 2, "start_ms": 0, "end_ms": 900}]}], "next": null},
"/libraries/06649353ca49401d7e2b206b20649f8e/progress": {"needed": 4, "styles": [{"pitch": "A3", "mood": "calm", "usable": 4, "awaiting_review": 0, "missing": []}, {"pitch": "A3", "mood": "sad", "usable": 0, "awaiting_review": 2, "missing": ["ㅏ>ㅊ", "ㅊ>ㅣ"]}]},
"/libraries/06649353ca49401d7e2b206b20649f8e/prompt": {"status": "record", "demanding_takes_left": 0, "prompt": {"line": {"id": "06649353ca5110c26b5154d5370ee4af", "text": "가치", "pronunciation": "가치", "syllables": 2, "sounds": [{"position": 0, "sound": "ㄱ", "syllable": "가"}, {"position": 1, "sound": "ㅏ", "syllable": "가"}, {"position": 2, "sound": "ㅊ", "syllable": "치"}, {"position": 3, "sound": "ㅣ", "syllable": "치"}]}, "pitch": "A3", "mood": "sad", "is_demanding": false, "adds": ["ㅏ>ㅊ", "ㅊ>ㅣ"]}}
}
