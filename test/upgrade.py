#!/usr/bin/env python3
"""Starts the built server on data that was saved before there were repairs.

In it, Bo has asked a question and edited his advice to "Scarf 1:15.", and Cy has signed that.
"""
import pathlib
import subprocess

from client import running_server

subprocess.run(["tar", "-xzf", pathlib.Path(__file__).with_name("before_repairs.tar.gz")], check=True)

with running_server() as leader:
    [question] = leader.call("board/list")["listings"]
    assert leader.call("aircraft/list") == []
    assert leader.call("repair_lists/on_question", question_id=question["id"]) == []

    [card] = leader.call("thread/get", id=question["id"])["cards"]
    leader.call("repairs/start", seen=card["version"], registration="d-1234")
    [repair] = leader.call("aircraft/get", registration="D-1234")["repairs"]
    assert repair["content"]["text"] == "Scarf 1:15." and repair["entries"] == []
    assert [it["signer"] for it in repair["signatures"]] == ["cy"]
