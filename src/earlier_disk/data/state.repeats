זעEע¥*[fשSסüא"yu7ה°ן7‏ÙM״- 8ך:kT