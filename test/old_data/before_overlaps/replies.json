{
"/libraries/066491d05fb2804dd52a467b410387f8/lines": {"items": [{"id": "066491d05fb668f131d38ab9f32144da", "text": "국어", "pronunciation": "국어", "syllables": 2, "sounds": [{"position": 0, "sound": "ㄱ", "syllable": "국"}, {"position": 1, "sound": "ㅜ", "syllable": "국"}, {"position": 2, "sound": "_ㄱ", "syllable": "국"}, {"position": 3, "sound": "ㅓ", "syllable": "어"}]}, {"id": "066491d05fb6695a4e3a8eb3f4afe44f", "text": "궁물", "pronunciation": "궁물", "syllables": 2, "sounds": [{"position": 0, "sound": "ㄱ", "syllable": "궁"}, {"position": 1, "sound": "ㅜ", "syllable": "궁"}, {"position": 2, "sound": "_ㅇ", "syllable": "궁"}, {"position": 3, "sound": "ㅁ", "syllable": "물"}, {"position": 4, "sound": "ㅜ", "syllable": "물"}, {"position": 5, "sound": "_ㄹ", "syllable": "물"}]}], "next": null},
"/libraries/066491d05fb2804dd52a467b410387f8/takes": {"items": [{"id": "066491d05fba5087af08931133c27f58", "line": {"id": "066491d05fb668f131d38ab9f32144da", "text": "국어", "pronunciation": "국어", "syllables": 2, "sounds": [{"position": 0, "sound": "ㄱ", "syllable": "국"}, {"position": 1, "sound": "ㅜ", "syllable": "국"}, {"position": 2, "sound": "_ㄱ", "syllable": "국"}, {"position": 3, "sound": "ㅓ", "syllable": "어"}]}, "pitch": "A3", "mood": "calm", "is_demanding": false, "started_at": "2027-01-08T16:54:49.234Z", "review": {"recording": "001.wav", "parts": [{"verdict": "accepted", "first_sound": 0, "last_sound": 3, "start_ms": 100, "end_ms": 700}]}}, {"id": "066491d05fc2204fc0dea7054ff74aa3", "line": {"id": "066491d05fb6695a4e3a8eb3f4afe44f", "text": "궁물", "pronunciation": "궁물", "syllables": 2, "sounds": [{"position": 0, "sound": "ㄱ", "syllable": "궁"}, {"position": 1, "sound": "ㅜ", "syllable": "궁"}, {"position": 2, "sound": "_ㅇ", "syllable": "궁"}, {"position": 3, "sound": "ㅁ", "syllable": "물"}, {"position": 4, "sound": "ㅜ", "syllable": "물"}, {"position": 5, "sound": "_ㄹ", "syllable": "물"}]}, "pitch": "A3", "mood": "calm", "is_demanding": false, "started_at": "2027-01-08T16:54:49.236Z", "review": {"recording": "001.wav", "parts": [{"verdict": "rejected", "first_sound": 0, "last_sound": 5, "start_ms": 100, "end_ms": 900}]}}], "next": null},
"/libraries/066491d05fb2804dd52a467b410387f8/index": {"items": [{"take_id": "066491d05fba5087af08931133c27f58", "recording": "001.wav", "line_id": "066491d05fb668f131d38ab9f32144da", "pronunciation": "국어", "pitch": "A3", "mood": "calm", "transitions": [{"transition": "ㄱ>ㅜ", "position": 0, "start_ms": 100, "end_ms": 700}, {"transition": "ㅜ>_ㄱ", "position": 1, "start_ms": 100, "end_ms": 700}, {"transition": "_ㄱ>ㅓ", "position": 2, "start_ms": 100, "end_ms": 700}]}], "next": null}
}
