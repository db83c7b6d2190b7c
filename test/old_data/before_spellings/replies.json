{
 "/libraries/0664997e9edfb8116427c7bb21aa4b57": {"id": "0664997e9edfb8116427c7bb21aa4b57", "name": "Pasted", "performer_id": "m0664997e9eacf0638977d158cf619801", "needs": {"pitches": ["A3"], "moods": ["\ufeff화남"], "demanding": {"pitches": [], "moods": []}}},
 "/libraries/0664997e9edfb8116427c7bb21aa4b57/takes": {"items": [{"id": "0664997e9ee3a077b5a731dfb2a5144b", "line": {"id": "0664997e9edfb9ff53a7fe410a75fd0a", "text": "가치", "pronunciation": "가치", "syllables": 2, "sounds": [{"position": 0, "sound": "ㄱ", "syllable": "가"}, {"position": 1, "sound": "ㅏ", "syllable": "가"}, {"position": 2, "sound": "ㅊ", "syllable": "치"}, {"position": 3, "sound": "ㅣ", "syllable": "치"}]}, "pitch": "A3", "mood": "\ufeff화남", "is_demanding": false, "started_at": "2027-01-09T02:04:37.380Z", "review": {"recording": "\u1102\u1169\u11a8\u110b\u1173\u11b7.wav", "parts": [{"verdict": "accepted", "first_sound": 0, "last_sound": 3, "start_ms": 0, "end_ms": 800, "mood": "\ufeff화남"}]}}], "next": null},
 "/libraries/0664997e9ee78897a68ca6bd9d6d751d": {"id": "0664997e9ee78897a68ca6bd9d6d751d", "name": "Twins", "performer_id": "m0664997e9eacf0638977d158cf619801", "needs": {"pitches": ["A3"], "moods": ["süß", "calm", "süss", "\u200b", "\ufeff", "ßßßßßßßßßßßßßßßßßßßßßßßßßßßßßßßßßßßßßßßß"], "demanding": {"pitches": [], "moods": ["süss"]}}},
 "/libraries/0664997e9ee78897a68ca6bd9d6d751d/takes": {"items": [{"id": "0664997e9ee78a6b64a03e21093f9093", "line": {"id": "0664997e9ee78925d3aab8104e3ed5e5", "text": "가치", "pronunciation": "가치", "syllables": 2, "sounds": [{"position": 0, "sound": "ㄱ", "syllable": "가"}, {"position": 1, "sound": "ㅏ", "syllable": "가"}, {"position": 2, "sound": "ㅊ", "syllable": "치"}, {"position": 3, "sound": "ㅣ", "syllable": "치"}]}, "pitch": "A3", "mood": "süß", "is_demanding": false, "started_at": "2027-01-09T02:04:37.381Z", "review": {"recording": "1.wav", "parts": [{"verdict": "accepted", "first_sound": 0, "last_sound": 3, "start_ms": 0, "end_ms": 800, "mood": "süß"}]}}, {"id": "0664997e9eeb7081f6b059c8b9196814", "line": {"id": "0664997e9ee78925d3aab8104e3ed5e5", "text": "가치", "pronunciation": "가치", "syllables": 2, "sounds": [{"position": 0, "sound": "ㄱ", "syllable": "가"}, {"position": 1, "sound": "ㅏ", "syllable": "가"}, {"position": 2, "sound": "ㅊ", "syllable": "치"}, {"position": 3, "sound": "ㅣ", "syllable": "치"}]}, "pitch": "A3", "mood": "calm", "is_demanding": false, "started_at": "2027-01-09T02:04:37.382Z", "review": {"recording": "2.wav", "parts": [{"verdict": "accepted", "first_sound": 0, "last_sound": 3, "start_ms": 0, "end_ms": 800, "mood": "calm"}]}}, {"id": "0664997e9eeb7142e3570ac5a1d3998b", "line": {"id": "0664997e9ee78925d3aab8104e3ed5e5", "text": "가치", "pronunciation": "가치", "syllables": 2, "sounds": [{"position": 0, "sound": "ㄱ", "syllable": "가"}, {"position": 1, "sound": "ㅏ", "syllable": "가"}, {"position": 2, "sound": "ㅊ", "syllable": "치"}, {"position": 3, "sound": "ㅣ", "syllable": "치"}]}, "pitch": "A3", "mood": "süss", "is_demanding": false, "started_at": "2027-01-09T02:04:37.382Z", "review": {"recording": "3.wav", "parts": [{"verdict": "accepted", "first_sound": 0, "last_sound": 3, "start_ms": 0, "end_ms": 800, "mood": "süss"}]}}, {"id": "0664997e9eef58966f0edf771eff5757", "line": {"id": "0664997e9ee78925d3aab8104e3ed5e5", "text": "가치", "pronunciation": "가치", "syllables": 2, "sounds": [{"position": 0, "sound": "ㄱ", "syllable": "가"}, {"position": 1, "sound": "ㅏ", "syllable": "가"}, {"position": 2, "sound": "ㅊ", "syllable": "치"}, {"position": 3, "sound": "ㅣ", "syllable": "치"}]}, "pitch": "A3", "mood": "\u200b", "is_demanding": false, "started_at": "2027-01-09T02:04:37.383Z", "review": {"recording": "4.wav", "parts": [{"verdict": "accepted", "first_sound": 0, "last_sound": 3, "start_ms": 0, "end_ms": 800, "mood": "\u200b"}]}}, {"id": "0664997e9ef3400555834ece5516841e", "line": {"id": "0664997e9ee78925d3aab8104e3ed5e5", "text": "가치", "pronunciation": "가치", "syllables": 2, "sounds": [{"position": 0, "sound": "ㄱ", "syllable": "가"}, {"position": 1, "sound": "ㅏ", "syllable": "가"}, {"position": 2, "sound": "ㅊ", "syllable": "치"}, {"position": 3, "sound": "ㅣ", "syllable": "치"}]}, "pitch": "A3", "mood": "\ufeff", "is_demanding": false, "started_at": "2027-01-09T02:04:37.384Z", "review": {"recording": "5.wav", "parts": [{"verdict": "accepted", "first_sound": 0, "last_sound": 3, "start_ms": 0, "end_ms": 800, "mood": "\ufeff"}]}}, {"id": "0664997e9ef34124df9a82506b3c2e36", "line": {"id": "0664997e9ee78925d3aab8104e3ed5e5", "text": "가치", "pronunciation": "가치", "syllables": 2, "sounds": [{"position": 0, "sound": "ㄱ", "syllable": "가"}, {"position": 1, "sound": "ㅏ", "syllable": "가"}, {"position": 2, "sound": "ㅊ", "syllable": "치"}, {"position": 3, "sound": "ㅣ", "syllable": "치"}]}, "pitch": "A3", "mood": "ßßßßßßßßßßßßßßßßßßßßßßßßßßßßßßßßßßßßßßßß", "is_demanding": false, "started_at": "2027-01-09T02:04:37.384Z", "review": {"recording": " 1.wav", "parts": [{"verdict": "accepted", "first_sound": 0, "last_sound": 3, "start_ms": 0, "end_ms": 800, "mood": "ßßßßßßßßßßßßßßßßßßßßßßßßßßßßßßßßßßßßßßßß"}]}}], "next": null},
 "/performers/m0664997e9eacf0638977d158cf619801/limit": {"demanding_takes": 0, "time_zone": "Asia/Seoul", "demanding": {"pitches": [], "moods": ["화남", "\u200b", "ßßßßßßßßßßßßßßßßßßßßßßßßßßßßßßßßßßßßßßßß"]}, "unmatched_moods": ["화남"]}
}
