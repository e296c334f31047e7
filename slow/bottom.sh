#!/bin/sh
# Takes the page all the way to the lake's bottom. Run it from the project's top. It takes about 30
# minutes.
exec stet test site/src/page_tests/bottom.tests --browser
